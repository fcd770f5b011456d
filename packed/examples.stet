// Picks parts from a cover, without listing the rest.

import ./blocks { Blocks }
import ./layout { Layout }

// The position of a part's option in each field.
pub type Positions = List<Int>

// Returns as many different parts as the limit, or all of them if there are fewer. It takes one
// from each mask before it takes a second from any, so that a few examples show some variety.
pub fn pick(layout: Layout, range: Blocks, limit: Size) -> List<Positions> {
  claim result.size <= limit

  var found = Set<Positions>()
  for per_mask in [1, limit] {
    for block in range.blocks {
      if found.size == limit { return found.keys() }
      masks = block.first_masks(layout, limit)
      for at in 0..masks.size {
        if found.size == limit { return found.keys() }
        options = layout.fields.map(field => field.options(masks.mask(at)))
        var wheels = List.filled(options.size, 0)
        for _ in 0..per_mask {
          found.add(List.filled_by(options.size, field => options[field][wheels[field]]))
          if found.size == limit or not advance(edit wheels, options) { break }
        }
      }
    }
  }

  found.keys()
}

// Moves to the next combination as an odometer would, and returns false after the last.
fn advance(edit wheels: [Int], options: [List<Int>]) -> Bool {
  for field in reverse 0..wheels.size {
    wheels[field] += 1
    if wheels[field] < options[field].size { return true }
    wheels[field] = 0
  }

  false
}
