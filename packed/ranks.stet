// Chooses parts by their ranks, which number a set's parts from 0 in catalog order. All that it
// knows of the set is its count, so sets with the same parts get the same ones.

import random
import u128 { U128 }

// The ranks from the first on, up to the limit or the end.
pub fn page(count: i128, first: i128, limit: i128) -> List<i128> {
  require first >= 0, limit >= 0

  if first >= count { return [] }
  List.filled_by(Int(min(limit, count - first)), at => first + at)
}

// As many different ranks as the limit, or all if there are fewer. Each such set is equally likely.
// This is Floyd's method, which takes one draw for each, however few are left.
pub fn sample(count: i128, limit: i128, seed: Int) -> List<i128> {
  require count >= 0, limit >= 0

  var rng = random.new(seed), chosen = Set<i128>()
  for left in reverse 0..Int(min(limit, count)) {
    last = count - 1 - left
    drawn = draw_up_to(last, edit rng)
    chosen.add(if chosen.has(drawn) { last } else { drawn })
  }

  chosen.into_list().sorted()
}

// Each number from 0 to the last is equally likely. Taking a remainder would favor the low ones.
// allow(may-not-terminate): over half of the draws are kept.
fn draw_up_to(last: i128, edit rng: random.Rng) -> i128 {
  spare_bits = u128.wrap(last).leading_zeros()
  loop {
    drawn = U128 { high: rng.next(), low: rng.next() }.shr(spare_bits).wrap_to_i128()
    if 0 <= drawn <= last { return drawn }
  }
}
