// Divides a sum's parts into cases. Unlike terms, cases never take each other's parts away, so they
// say how to make the set's masks.

part of terms

// Each case takes a subtraction, so more than this many would be slow to make.
const most_cases = 256

// The parts that some sources all have, and that some others all lack.
pub data Case { having: List<Int> = [], lacking: List<Int> = [] }

pub spec fn Case.fits(self, owners: [Int]) -> Bool {
  lack(@lacking, owners) and every source in @having { owners.has(source) }
}

fn Case.inside(self, source: Int) -> Case { Case { ..self, having: @having + [source] } }

fn Case.outside(self, sources: [Int]) -> Case { Case { ..self, lacking: @lacking + sources } }

// Returns none if there would be too many.
pub fn Sum.cases(self) -> List<Case>? {
  // Each part of the set is in just one case, and no other part is in any.
  claim if result is some(cases) {
    every owners: List<Int> { cases.count(case => case.fits(owners)) == @times(owners) }
  }

  var left = most_cases
  @cases_within(Case {}, edit left)
}

// allow(may-not-terminate): each level settles at least one more source.
fn Sum.cases_within(self, known: Case, edit left: Int) -> List<Case>? {
  claim if result is some(cases) {
    every owners: List<Int> {
      cases.count(case => case.fits(owners)) == if known.fits(owners) { @times(owners) } else { 0 }
    }
  }

  if @terms.is_empty() { return [] }
  if left <= 0 { return none }

  // There can be thousands of these, which would be too many levels.
  ruled_out = @always_removed()
  if not ruled_out.is_empty() {
    return @outside(ruled_out).cases_within(known.outside(ruled_out), edit left)
  }

  source = @unsettled(known) else {
    // Terms that keep different sources can cancel, which is only found out here.
    left -= 1
    times = @terms.sum(term => term.times)
    if times is not 0 | 1 { panic("a sum counts each of its parts once") }
    return if times == 1 { [known] } else { [] }
  }

  inside = try @inside(source).cases_within(known.inside(source), edit left)
  outside = try @outside([source]).cases_within(known.outside([source]), edit left)
  inside + outside
}

// The sources that have none of the sum's parts, since every term removes them.
fn Sum.always_removed(self) -> List<Int> {
  claim every term in @terms { result.all(source => term.removed.has(source)) }

  var sources = copy @terms[0].removed
  for term in @terms[1..] {
    removed = Set.of(term.removed)
    sources.retain(source => removed.has(source))
  }

  sources
}

// A source that the terms still depend on.
fn Sum.unsettled(self, known: Case) -> Int? {
  claim if result is none {
    every owners: List<Int> {
      if known.fits(owners) { @times(owners) == @terms.sum(term => term.times) }
    }
  }

  term = try @terms.first_where(term => not known.having.has(term.kept) or term.removed.size > 0)
  if known.having.has(term.kept) { term.removed[0] } else { term.kept }
}

// A simpler sum, for the parts that the source has.
fn Sum.inside(self, source: Int) -> Sum {
  claim every owners: List<Int> {
    if owners.has(source) { result.times(owners) == @times(owners) }
  }

  Sum { terms: @terms.filter(term => not term.removed.has(source)) }
}

// A simpler sum, for the parts that the sources all lack.
fn Sum.outside(self, sources: [Int]) -> Sum {
  claim every owners: List<Int> {
    if lack(sources, owners) { result.times(owners) == @times(owners) }
  }

  lacking = Set.of(sources)
  var sum = Sum {}
  for at, term in @terms {
    invariant every owners: List<Int> {
      if lack(sources, owners) {
        sum.times(owners) == @terms[..at].sum(done => done.times_for(owners))
      }
    }

    if lacking.has(term.kept) { continue }
    sum.add(Term { ..term, removed: term.removed.filter(source => not lacking.has(source)) })
  }

  sum
}
