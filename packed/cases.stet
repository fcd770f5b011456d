// Divides a sum's parts into cases. Unlike terms, cases never take each other's parts away, so they
// say how to make the set's masks.

part of terms

// Each case takes a subtraction, so more than this many would be slow to make.
const most_cases = 256

// The parts that some sources all have, and that some others all lack.
pub data Case { having: List<Int> = [], lacking: List<Int> = [] }

pub spec fn Case.fits(self, owners: [Int]) -> Bool {
  lack(@lacking, owners) and every source in @having { owners.has(source) }
}

// Returns none if there would be too many.
pub fn Sum.cases(self) -> List<Case>? {
  // Each part of the set is in just one case, and no other part is in any.
  claim if result is some(cases) {
    every owners: List<Int> { cases.count(case => case.fits(owners)) == @times(owners) }
  }

  @cases_within(Case {}, most_cases)
}

// allow(may-not-terminate): each level settles one more source.
fn Sum.cases_within(self, known: Case, most: Int) -> List<Case>? {
  claim if result is some(cases) {
    every owners: List<Int> {
      cases.count(case => case.fits(owners)) == if known.fits(owners) { @times(owners) } else { 0 }
    }
  }

  if @terms.is_empty() { return [] }
  if most <= 0 { return none }

  source = @unsettled(known) else {
    if @terms.sum(term => term.times) != 1 { panic("a sum counts each of its parts once") }
    return [known]
  }

  having = Case { having: known.having + [source], lacking: copy known.lacking }
  lacking = Case { having: copy known.having, lacking: known.lacking + [source] }
  inside = try @inside(source).cases_within(having, most)
  outside = try @outside(source).cases_within(lacking, most - inside.size)
  inside + outside
}

// A source that the terms still depend on.
fn Sum.unsettled(self, known: Case) -> Int? {
  claim if result is none {
    every owners: List<Int> {
      if known.fits(owners) { @times(owners) == @terms.sum(term => term.times) }
    }
  }

  term = try @terms.first_where(term => not known.having.has(term.kept) or term.removed.size > 0)
  if known.having.has(term.kept) { term.removed[0] } else { term.kept }
}

// A simpler sum, for the parts that the source has.
fn Sum.inside(self, source: Int) -> Sum {
  claim every owners: List<Int> {
    if owners.has(source) { result.times(owners) == @times(owners) }
  }

  Sum { terms: @terms.filter(term => not term.removed.has(source)) }
}

// A simpler sum, for the parts that the source lacks.
fn Sum.outside(self, source: Int) -> Sum {
  claim every owners: List<Int> {
    if not owners.has(source) { result.times(owners) == @times(owners) }
  }

  var sum = Sum {}
  for at, term in @terms {
    invariant every owners: List<Int> {
      if not owners.has(source) {
        sum.times(owners) == @terms[..at].sum(done => done.times_for(owners))
      }
    }

    if term.kept == source { continue }
    sum.add(Term { ..term, removed: term.removed.filter(other => other != source) })
  }

  sum
}
