// Chooses parts by their ranks, which number a set's parts from 0 in catalog order. All that it
// knows of the set is its count, so sets with the same parts get the same ones.

import random
import u128 { U128 }

// The ranks from the first on, up to the limit or the end.
pub fn page(count: i128, first: i128, limit: i128) -> List<i128> {
  require first >= 0, limit >= 0
  claim result.size == max(0, min(limit, count - first))
  claim every at, rank in result { rank == first + at and 0 <= rank < count }

  if first >= count { return [] }
  List.filled_by(Int(min(limit, count - first)), at => first + at)
}

// Reading on from where a page ended skips no rank, and repeats none.
pub proof fn pages_join_up(count: i128, first: i128, limit: i128, more: i128) {
  require first >= 0, limit >= 0, more >= 0, first + limit + more <= i128.max_value()
  claim page(count, first, limit) + page(count, first + limit, more)
    == page(count, first, limit + more)
}

// As many different ranks as the limit, or all if there are fewer. Each such set is equally likely.
// This is Floyd's method, which takes one draw for each, however few are left.
pub fn sample(count: i128, limit: i128, seed: Int) -> List<i128> {
  require count >= 0, limit >= 0
  claim result.size == min(limit, count)
  claim every rank in result { 0 <= rank < count }
  claim every at in 1..result.size { result[at - 1] < result[at] }

  var rng = random.new(seed), chosen = Set<i128>()
  for left in reverse 0..Int(min(limit, count)) {
    invariant chosen.size == min(limit, count) - left
    invariant every rank in chosen { 0 <= rank < count - left }

    last = count - 1 - left
    drawn = draw_up_to(last, edit rng)
    chosen.add(if chosen.has(drawn) { last } else { drawn })
  }

  chosen.into_list().sorted()
}

// Each number from 0 to the last is equally likely. Taking a remainder would favor the low ones.
// allow(may-not-terminate): over half of the draws are kept.
fn draw_up_to(last: i128, edit rng: random.Rng) -> i128 {
  claim 0 <= result <= last

  spare_bits = u128.wrap(last).leading_zeros()
  loop {
    drawn = U128 { high: rng.next(), low: rng.next() }.shr(spare_bits).wrap_to_i128()
    if 0 <= drawn <= last { return drawn }
  }
}
