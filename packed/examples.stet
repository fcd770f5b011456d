// Picks parts from a cover, without listing the rest.

import ./blocks { Blocks }
import ./layout { Layout }

// The position of a part's option in each field.
pub type Positions = List<Int>

// Returns as many different parts as the limit, or all of them if there are fewer. It takes one
// from each mask before it takes a second from any, so that a few examples show some variety.
pub fn pick(layout: Layout, range: Blocks, limit: Size) -> List<Positions> {
  claim result.size <= limit

  var found = Found { limit, is_separate: range.is_separate }
  for block in range.blocks {
    if found.is_full() { break }
    masks = block.first_masks(layout, limit)
    for at in 0..masks.size {
      if found.is_full() { break }
      found.add(layout.fields.map(field => field.first_option(masks.mask(at))))
    }
  }

  for block in range.blocks {
    if found.is_full() { break }
    masks = block.first_masks(layout, limit)
    for at in 0..masks.size {
      if found.is_full() { break }
      options = layout.fields.map(field => field.options(masks.mask(at)))
      var wheels = List.filled(options.size, 0)
      while not found.is_full() and advance(edit wheels, options) {
        found.add(List.filled_by(options.size, field => options[field][wheels[field]]))
      }
    }
  }

  take found.parts
}

type Found {
  limit: Size,
  parts: List<Positions> = [],
  is_separate: Bool,
  seen: Set<Positions> = Set(),  // Separate masks can't give a part twice, so they don't need this.
}

fn Found.is_full(self) -> Bool { @parts.size >= @limit }

fn Found.add(edit self, take part: Positions) {
  claim @parts.size <= old @parts.size + 1

  if not @is_separate {
    if @seen.has(part) { return }
    @seen.add(part)
  }

  @parts.push(part)
}

// Moves to the next combination as an odometer would, and returns false after the last.
fn advance(edit wheels: [Int], options: [List<Int>]) -> Bool {
  for field in reverse 0..wheels.size {
    wheels[field] += 1
    if wheels[field] < options[field].size { return true }
    wheels[field] = 0
  }

  false
}
