// Describes a set of parts by which of some numbered sources have them, in a form that can be
// counted a term at a time.
//
// A term is the parts of one source that some others lack. A sum adds some terms and takes others
// away, so that each part of its set comes out once, and every other part not at all. For example,
// the parts in both A and B are those of A, less those of A that B lacks.

part cases

import ./formulas { Turn, verdict }

// Multiplying two sums takes each pair of their terms. More pairs than this would be slow to count.
const most_pairs = 1024

// The removed sources are in order, so that equal terms are found, and cancel.
pub data Term { times: Int, kept: Int, removed: List<Int> }

pub type Sum { pub readonly terms: List<Term> = [] }

// How many times the sum counts a part, given the sources that have it.
pub spec fn Sum.times(self, owners: [Int]) -> Int { @terms.sum(term => term.times_for(owners)) }

spec fn Term.times_for(self, owners: [Int]) -> Int {
  if owners.has(@kept) and lack(@removed, owners) { @times } else { 0 }
}

spec fn lack(sources: [Int], owners: [Int]) -> Bool {
  every source in sources { not owners.has(source) }
}

pub fn Sum.nothing() -> Sum {
  claim every owners: List<Int> { result.times(owners) == 0 }

  Sum {}
}

// The parts of one source that the others lack. Those have to be in order.
pub fn Sum.of(kept: Int, take removed: List<Int>) -> Sum {
  claim every owners: List<Int> {
    result.times(owners) == Int(owners.has(kept) and lack(old removed, owners))
  }

  Sum { terms: [Term { times: 1, kept, removed }] }
}

// There's a term for each turn that lets parts in.
pub fn Sum.of_turns(turns: [Turn]) -> Sum {
  claim every owners: List<Int> {
    result.times(owners) == Int(verdict(turns, owners) else false)
  }

  var sum = Sum {}, earlier = List<Int>()
  for at, turn in turns {
    invariant every owners: List<Int> {
      lack(earlier, owners) == (verdict(turns[..at], owners) is none)
        and sum.times(owners) == Int(verdict(turns[..at], owners) else false)
    }

    if turn.is_in {
      sum.add(Term { times: 1, kept: turn.source, removed: earlier })
    }

    earlier = joined(earlier, [turn.source])
  }

  sum
}

// The parts in both sums, or none if that would take too many terms. Only the first sum's sources
// are kept in the result's terms, so counting it looks at no part outside those.
pub fn Sum.both(self, other: Sum) -> Sum? {
  claim (result is none) == (@terms.size * other.terms.size > most_pairs)
  claim if result is some(sum) {
    every owners: List<Int> { sum.times(owners) == @times(owners) * other.times(owners) }
  }

  if @terms.size * other.terms.size > most_pairs { return none }

  var product = Sum {}
  for at, term in @terms {
    invariant every owners: List<Int> {
      product.times(owners)
        == @terms[..at].sum(done => done.times_for(owners)) * other.times(owners)
    }

    product.add_products(term, other)
  }

  product
}

// The parts of this sum that the removed one lacks, or none if that would take too many terms. What
// the two share is counted inside this sum's sources, unless it's told to use the removed one's.
pub fn Sum.without(self, removed: Sum, is_inside_removed: Bool = false) -> Sum? {
  claim (result is none) == (@terms.size * removed.terms.size > most_pairs)
  claim if result is some(sum) {
    every owners: List<Int> {
      sum.times(owners) == @times(owners) * (1 - removed.times(owners))
    }
  }

  shared = if is_inside_removed { removed.both(self) } else { @both(removed) }
  @plus(try shared, -1)
}

// The parts in either sum, or none if that would take too many terms.
pub fn Sum.either(self, other: Sum) -> Sum? {
  claim (result is none) == (@terms.size * other.terms.size > most_pairs)
  claim if result is some(sum) {
    every owners: List<Int> {
      sum.times(owners) == @times(owners) + other.times(owners) * (1 - @times(owners))
    }
  }

  @plus(try other.without(self), 1)
}

// How many times its terms name a source.
pub fn Sum.size(self) -> Size { @terms.sum(term => 1 + term.removed.size) }

// The same sum, with each source's number replaced by the one at that position.
pub fn Sum.renumbered(self, numbers: [Int]) -> Sum {
  Sum {
    terms: @terms.map(term => Term {
      times: term.times,
      kept: numbers[term.kept],
      removed: term.removed.map(source => numbers[source]).sorted(),
    }),
  }
}

fn Sum.plus(self, other: Sum, factor: Int) -> Sum {
  claim every owners: List<Int> {
    result.times(owners) == @times(owners) + factor * other.times(owners)
  }

  var sum = copy self
  for at, term in other.terms {
    invariant every owners: List<Int> {
      sum.times(owners)
        == @times(owners) + factor * other.terms[..at].sum(done => done.times_for(owners))
    }

    sum.add(Term { ..term, times: factor * term.times })
  }

  sum
}

fn Sum.add_products(edit self, term: Term, other: Sum) {
  claim every owners: List<Int> {
    @times(owners) == (old self).times(owners) + term.times_for(owners) * other.times(owners)
  }

  for at, factor in other.terms {
    invariant every owners: List<Int> {
      @times(owners)
        == (old self).times(owners)
          + term.times_for(owners) * other.terms[..at].sum(done => done.times_for(owners))
    }

    @add_product(term, factor)
  }
}

// The parts that b's kept source has are all of them, less those that it lacks.
fn Sum.add_product(edit self, a: Term, b: Term) {
  claim every owners: List<Int> {
    @times(owners) == (old self).times(owners) + a.times_for(owners) * b.times_for(owners)
  }

  if a.removed.has(b.kept) or b.removed.has(a.kept) { return }

  (times, removed) = (a.times * b.times, joined(a.removed, b.removed))
  @add(Term { times, kept: a.kept, removed })
  @add(Term { times: -times, kept: a.kept, removed: joined(removed, [b.kept]) })
}

fn Sum.add(edit self, take term: Term) {
  claim every owners: List<Int> {
    @times(owners) == (old self).times(owners) + (old term).times_for(owners)
  }

  if term.removed.has(term.kept) { return }

  at = @terms.find_where(like => like.kept == term.kept and like.removed == term.removed)
    else return @terms.push(term)
  @terms[at].times += term.times
  if @terms[at].times == 0 { _ = @terms.remove(at) }
}

fn joined(a: [Int], b: [Int]) -> List<Int> {
  claim every owners: List<Int> {
    lack(result, owners) == (lack(a, owners) and lack(b, owners))
  }

  (a + b.filter(source => not a.has(source))).sorted()
}
