// The parts that a formula selects from some ranges. They can be counted or listed, and need no
// memory but those ranges' own.

import parallel
import ./blocks { Blocks }
import ./census { Census }
import ./cover { Cover }
import ./formulas { Formula, Wire }
import ./layout { Layout }
import ./zones { Pool, Zone }

// The work goes in rounds. In each, the cores share this many zones, and take this many steps with
// each before they hand back what's left of it.
const zones_per_round = 64
const steps_per_zone = 64

// The formula's numbers are positions among the sources, none of which has an unlisted block.
pub data Selection { sources: List<Frozen<Blocks>>, formula: Formula }

// The parts of another wire of the same circuit.
pub fn Selection.with_output(self, output: Wire) -> Selection {
  Selection { sources: @sources, formula: @formula.with_output(output) }
}

// The part is a mask with one option in each field.
pub fn Selection.has(self, layout: Layout, part: [u64]) -> Bool {
  @formula.test(@sources.map(source => u64(source.has(layout, part)))) & 1 == 1
}

pub fn Selection.count(self, layout: Layout) -> i128 {
  pool = @pool(layout)
  count_zone(layout, pool, Zone.whole(layout, pool, @formula) else return 0)
}

pub fn count_zone(layout: Layout, pool: Pool, take whole: Zone) -> i128 {
  count_in_steps(layout, pool, whole, Int.max_value()) else panic("no walk is that long")
}

// Gives up after about that many steps.
pub fn count_in_steps(layout: Layout, pool: Pool, take whole: Zone, most_steps: Int) -> i128? {
  var parts: i128 = 0
  is_finished = walk(
    layout,
    pool,
    whole,
    most_steps,
    (zone, edit counter) => zone.count(layout, pool, edit counter),
    in_zone => {
      parts += in_zone
      true
    },
  )

  if is_finished { parts } else { none }
}

// Separate masks with its parts, or the start of that list if it has more than the limit.
pub fn Selection.first_masks(self, layout: Layout, limit: Int) -> Cover {
  var masks = Cover(layout.width(), is_separate: true)
  if limit == 0 { return masks }

  @each_mask(layout, mask => {
    masks.push(mask)
    masks.size < limit
  })

  masks
}

// The size of that whole list.
pub fn Selection.mask_count(self, layout: Layout) -> Size {
  var masks = 0
  @each_mask(layout, _ => {
    masks += 1
    true
  })

  masks
}

// Stops if visit returns false.
// allow(may-not-terminate): no source has an unlisted block, so listing one doesn't come back here.
fn Selection.each_mask(self, layout: Layout, visit: fn([u64]) -> Bool) {
  pool = @pool(layout)
  whole = Zone.whole(layout, pool, @formula) else return
  _ = walk(layout, pool, whole, Int.max_value(), (zone, edit _) => zone.mask(), mask => visit(mask))
}

// Divides each zone until finish has an answer for it, and gives visit the answers until it returns
// false. Their order doesn't depend on the number of cores. The newest zones go first, so that few
// are ever waiting. It starts no round once it has taken the most steps, and returns whether it got
// to the end.
// allow(may-not-terminate): each step finishes a zone, or divides it into smaller ones.
inline fn walk<T: Owned>(
  layout: Layout,
  pool: Pool,
  take whole: Zone,
  most_steps: Int,
  finish: pure fn(Zone, edit Census) -> T?,
  visit: fn(T) -> Bool,
) -> Bool {
  var waiting: List<Zone> = [whole], steps = 0
  while not waiting.is_empty() and steps < most_steps {
    round = waiting.split_off(max(waiting.size - zones_per_round, 0))
    results = parallel.map(round, start => {
      var found = List<T>(), left: List<Zone> = [start], counter = Census(), halved = 0
      for _ in 0..steps_per_zone {
        zone = left.pop() else break
        if finish(zone, edit counter) is some(answer) {
          found.push(answer)
          continue
        }

        halved += 1
        (lower, upper) = zone.halves(layout, pool)
        if take upper is some(half) { left.push(half) }
        if take lower is some(half) { left.push(half) }
      }

      (found, left, halved)
    })

    for (found, left, halved) in take results {
      if not found.all(answer => visit(answer)) { return false }
      waiting.append(left)
      steps += found.size + halved
    }
  }

  waiting.is_empty()
}

pub fn Selection.pool(self, layout: Layout) -> Pool {
  var masks = Cover(layout.width(), is_separate: false), owners = List<u32>()
  listings = @sources.map(source => source.listing(layout))
  masks.reserve(listings.sum(listing => listing.size()))
  for owner, listing in listings {
    for block in listing.blocks { masks.extend(block.value) }
    owners.grow_to(masks.size, u32(owner))
  }

  Pool { masks, owners, source_count: @sources.size }
}
