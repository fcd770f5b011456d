// Set operations on whole covers.

import ./cover { Cover }
import ./index { Index }
import ./layout { Layout }

// Has one mask for each pair that overlaps.
pub fn intersect(layout: Layout, a: Cover, b: Cover) -> Cover {
  if a.size < b.size { return intersect(layout, b, a) }

  index = Index(layout, b, searches: a.size)
  var common = Cover(a.width, is_separate: a.is_separate and b.is_separate)
  for at in 0..a.size {
    mask = a.mask(at)
    _ = index.search(layout, mask, (other, _) => {
      common.push_common(mask, other)
      true
    })
  }

  common
}
