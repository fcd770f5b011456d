// There's a part for each choice of six sources. Its number has a bit for each source that has it.
const in_sources: List<u64> = List.filled_by(6, source => parts_where(part => has(part, source)))

fn has(part: Int, source: Int) -> Bool { (part >> source) & 1 == 1 }

fn parts_where(passes: fn(Int) -> Bool) -> u64 {
  var parts: u64 = 0
  for part in 0..64 { parts |= u64(passes(part)) << part }
  parts
}

test "a part's sole source is the only one that has it" {
  var circuit = Circuit()
  sole = circuit.exclusive(List.filled_by(6, number => circuit.source(number)))
  owner = each(0..6)
  expect circuit.into_formula(sole[owner]).test(in_sources)
    == parts_where(part => part == 1 << owner)
}

fn first_or_not_second() -> Formula {
  var circuit = Circuit()
  (first, second) = (circuit.source(0), circuit.source(1))
  output = circuit.either(first, -second)
  circuit.into_formula(output)
}

test "a formula is copied with other sources, or settled by what's known of its own" {
  var circuit = Circuit()
  (a, b) = (circuit.source(4), circuit.source(2))
  expect circuit.add(first_or_not_second(), [a, nothing]) == everything
  expect circuit.add(first_or_not_second(), [nothing, b]) == -b
  expect circuit.add(first_or_not_second(), [a, a]) == everything

  output = circuit.add(first_or_not_second(), [a, b])
  expect circuit.into_formula(output).test(in_sources)
    == parts_where(part => has(part, 4) or not has(part, 2))
}

test "a formula that's added again shares its gates" {
  var circuit = Circuit()
  inputs = [circuit.source(0), circuit.source(1)]
  first = circuit.add(first_or_not_second(), inputs)
  circuit.share_gates()
  expect circuit.add(first_or_not_second(), inputs) == first
}

test "adding sources and taking them away gives turns, with the latest first" {
  var circuit = Circuit()
  sources = List.filled_by(4, number => circuit.source(number))
  left = circuit.without(sources[0], sources[1])
  grown = if each(true, false) {
    circuit.either(left, sources[2])
  } else {
    circuit.either(sources[2], left)
  }

  (changed, narrowed) = (circuit.without(grown, sources[3]), circuit.both(grown, sources[3]))
  formula = circuit.into_formula(changed)
  expect formula.turns()?.map(turn => (turn.source, turn.is_in))
    == [(3, false), (2, true), (1, false), (0, true)]
  expect [narrowed, -changed, everything, nothing].all(
    wire => formula.with_output(wire).turns() is none
  )
}
