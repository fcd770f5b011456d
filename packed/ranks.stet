// Chooses parts by their ranks, which number a set's parts from 0 in catalog order. All that it
// knows of the set is its count, so sets with the same parts get the same ones.

// The ranks from the first on, up to the limit or the end.
pub fn page(count: i128, first: i128, limit: i128) -> List<i128> {
  require first >= 0, limit >= 0

  if first >= count { return [] }
  List.filled_by(Int(min(limit, count - first)), at => first + at)
}
