fn source(number: Int) -> Sum { Sum.of(number, []) }

test "sets that can't overlap are added with no more terms" {
  all = List.filled_by(100, at => at)
  var sole_sources = Sum.nothing()
  for owner in all {
    sole = Sum.of(owner, all.filter(other => other != owner))
    sole_sources = sole_sources.either(sole) else panic("too many terms")
  }

  expect sole_sources.terms.size == 100
}

test "taking away a set's own gaps leaves what it shares" {
  gaps = source(0).without(source(1)) else panic("too many terms")
  expect gaps == Sum.of(0, [1])
  expect source(0).without(gaps) == source(0).both(source(1))
  expect gaps.without(gaps) == Sum.nothing()
}

test "a renumbered sum still cancels with its like" {
  expect Sum.of(0, [1, 2]).renumbered([5, 4, 3]) == Sum.of(5, [3, 4])
}

// What's wanted and isn't a gap has a case for each supplier.
test "a sum has cases unless there would be too many" {
  suppliers = each(1, most_cases, most_cases + 1)
  gaps = Sum.of(0, List.filled_by(suppliers, at => at + 1))
  sold = source(0).without(gaps) else panic("too many terms")
  expect sold.cases()?.size == if suppliers <= most_cases { suppliers } else { none }
}

test "a difference has the same cases, whichever side's sources it's counted inside" {
  sole = Sum.of(1, [2]).either(Sum.of(2, [1])) else panic("too many terms")
  left = source(0).without(sole, is_inside_removed: each(false, true)) else panic("too many terms")
  cases = left.cases() else panic("too many cases")
  for owners in 0..8 {
    fitting = cases.count(case => {
      case.having.all(at => (owners >> at) & 1 == 1)
        and case.lacking.all(at => (owners >> at) & 1 == 0)
    })

    expect fitting == Int(owners is 1 | 7)
  }
}
