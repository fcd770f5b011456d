// Picks parts from a range's blocks, without listing the rest.

import ./blocks { Blocks }
import ./cover { Cover }
import ./layout { Layout }
import ./sets

// Counting whether some masks have any new part takes about as long as looking up this many parts
// for each mask that was gone through, and this many more.
const repeats_per_mask = 8
const repeats_besides = 1024

// The position of a part's option in each field.
pub type Positions = List<Int>

// Returns as many different parts as the limit, or all of them if there are fewer. It takes one
// from each mask before it takes a second from any, so that a few examples show some variety.
pub fn pick(layout: Layout, range: Blocks, limit: Size) -> List<Positions> {
  claim result.size <= limit

  var found = Found {
    limit,
    is_separate: range.is_separate,
    finished: Cover(layout.width(), is_separate: false),
  }

  found.until_full(layout, range, (edit so_far, mask) => {
    so_far.add(layout.fields.map(field => field.first_option(mask)))
  })

  // The batches double, so that a few counts can pass over any number of masks.
  var batch = Cover(layout.width(), is_separate: false), batch_size = 1
  found.until_full(layout, range, (edit so_far, mask) => {
    batch.push(mask)
    if batch.size < batch_size { return }

    so_far.add_others(layout, batch, 0, batch.size)
    batch.truncate(0)
    batch_size *= 2
  })

  found.add_others(layout, batch, 0, batch.size)
  take found.parts
}

type Found {
  limit: Size,
  parts: List<Positions> = [],
  is_separate: Bool,
  seen: Set<Positions> = Set(),  // Separate masks can't give a part twice, so they don't need this.
  finished: Cover,  // All the parts of these masks have been found.
  repeats: Size = 0,  // How many parts came up again, since a count last found a new one.
}

fn Found.is_full(self) -> Bool { @parts.size >= @limit }

// Gives visit each of the range's masks in order, for as long as more parts are wanted.
inline fn Found.until_full(edit self, layout: Layout, range: Blocks, visit: fn(edit Found, [u64])) {
  for block in range.blocks {
    if @is_full() { return }
    masks = block.first_masks(layout, @limit)
    for at in 0..masks.size {
      if @is_full() { return }
      visit(edit self, masks.mask(at))
    }
  }
}

fn Found.add(edit self, take part: Positions) {
  claim @parts.size <= old @parts.size + 1

  if not @is_separate {
    if @seen.has(part) {
      @repeats += 1
      return
    }

    @seen.add(part)
  }

  @parts.push(part)
}

// Adds the parts after the first of each mask at from..to. Once many parts have come up again, it
// passes over masks that have no new one, which doesn't change the order of the rest.
fn Found.add_others(edit self, layout: Layout, masks: Cover, from: Size, to: Size) {
  decreases to - from
  claim @limit == old @limit and @parts.size <= max(old @parts.size, @limit)

  if @is_full() or from >= to { return }
  if @is_worth_counting() and @has_all(layout, masks, from, to) { return }
  if to - from == 1 { return @finish(layout, masks.mask(from)) }

  middle = (from + to) / 2
  @add_others(layout, masks, from, middle)
  @add_others(layout, masks, middle, to)
}

// Goes through one mask's parts after its first.
fn Found.finish(edit self, layout: Layout, mask: [u64]) {
  claim @limit == old @limit and @parts.size <= max(old @parts.size, @limit)

  // If it was worth counting, then a count has just found a new part here.
  if @is_worth_counting() { @repeats = 0 }

  options = layout.fields.map(field => field.options(mask))
  var wheels = List.filled(options.size, 0)
  while not @is_full() and advance(edit wheels, options) {
    @add(List.filled_by(options.size, field => options[field][wheels[field]]))
  }

  @finished.push(mask)
}

fn Found.is_worth_counting(self) -> Bool {
  @repeats > repeats_per_mask * @finished.size + repeats_besides
}

// Whether the finished masks have every part of those at from..to.
fn Found.has_all(self, layout: Layout, masks: Cover, from: Size, to: Size) -> Bool {
  var asked = Cover(masks.width, is_separate: false)
  asked.extend_from(masks, from, to)

  // A mask with more parts than were found plainly has a new one, and could be slow to count.
  not asked.any(mask => layout.count(mask) > @parts.size)
    and sets.count_outside(layout, Blocks.of(asked), Blocks.of(@finished)) == 0
}

// Moves to the next combination as an odometer would, and returns false after the last.
fn advance(edit wheels: [Int], options: [List<Int>]) -> Bool {
  for field in reverse 0..wheels.size {
    wheels[field] += 1
    if wheels[field] < options[field].size { return true }
    wheels[field] = 0
  }

  false
}
