// A cover is a list of masks, and stands for the parts that are in any of them.

import ./bits { either }
import ./layout { Layout }
import ./repacking { Repacking }
import ./repeats

// This many repeated masks or fewer cost too little to be worth looking for.
const most_repeats = 4096

// The masks are stored end to end. None of them has an empty field.
pub type Cover {
  pub readonly width: Size,
  pub readonly size: Size,
  pub readonly words: List<u64>,

  // This is true only if no two masks overlap, which saves looking for overlaps. Whoever adds the
  // masks has to keep it so.
  pub readonly is_separate: Bool,
} where words.size == size * width

pub fn Cover.new(width: Size, is_separate: Bool) -> Cover {
  claim result.masks().is_empty() and result.width == width

  Cover { width, size: 0, words: [], is_separate }
}

pub spec fn Cover.masks(self) -> List<List<u64>> {
  claim result.size == @size

  range_list(0, @size).map(at => mask_among(@words, @width, at))
}

spec fn mask_among(words: [u64], width: Int, at: Int) -> [u64] {
  if 0 <= at * width <= at * width + width <= words.size {
    words[at * width..at * width + width]
  } else {
    []
  }
}

pub inline fn Cover.mask(self, at: Int) -> [u64] {
  claim result.size == @width
  claim if 0 <= at < @size { result == @masks()[at] }

  @words[at * @width..][..@width]
}

pub fn Cover.any(self, passes: fn([u64]) -> Bool) -> Bool {
  for at in 0..@size {
    if passes(@mask(at)) { return true }
  }

  false
}

// About how many parts it has, with each counted once for every mask that has it.
pub fn Cover.parts_with_repeats(self, layout: Layout) -> F64 {
  var parts = 0.0
  for at in 0..@size { parts += F64(layout.count(@mask(at))) }
  parts
}

// The masks whose flags are set.
pub fn Cover.only(self, is_wanted: [Bool]) -> Cover {
  var wanted = Cover(@width, @is_separate)
  wanted.reserve(is_wanted.count(flag => flag))
  for at, flag in is_wanted {
    if flag { wanted.push(@mask(at)) }
  }

  wanted
}

pub fn Cover.reserve(edit self, more: Size) { @words.reserve_exact(more * @width) }

pub inline fn Cover.push(edit self, mask: [u64]) {
  require mask.size == @width
  claim @masks() == (old self).masks() + [mask]

  @words.extend(mask)
  @size += 1
}

// Adds a mask that's given in another layout.
pub inline fn Cover.push_repacked(edit self, repacking: Repacking, mask: [u64]) {
  @words.grow_by(@width, 0)
  repacking.apply(mask, edit @words[@size * @width..])
  @size += 1
}

// Adds the mask of the parts that are in both a and b, which have to overlap.
pub fn Cover.push_common(edit self, a: [u64], b: [u64]) {
  require a.size == @width, b.size == @width

  for word, bits in a { @words.push(bits & b[word]) }
  @size += 1
}

// Gives one of the masks the options of another too.
pub fn Cover.add_options(edit self, from: Int, to: Int) {
  require 0 <= from < @size, 0 <= to < @size
  spec before = (old self).masks()
  claim @masks() == before.with_item_at(to, either(before[to], before[from]))

  proof {
    mul_monotonic(to + 1, @size, @width)
    mul_monotonic(from + 1, @size, @width)
    masks_are_apart(from, to, @width)
  }

  for word in 0..@width {
    invariant @words.size == old @words.size
    invariant every at in 0..@words.size {
      @words[at]
        == if to * @width <= at < to * @width + word {
          (old @words)[at] | (old @words)[from * @width + (at - to * @width)]
        } else {
          (old @words)[at]
        }
    }

    @words[to * @width + word] |= @words[from * @width + word]
  }

  prove every at in 0..@size { at == to or @masks()[at] == before[at] } by {
    masks_are_apart(at, to, @width)
  }

  prove @masks()[to] == either(before[to], before[from])
}

// Adds the other's masks at from..to.
pub fn Cover.extend_from(edit self, other: Cover, from: Int, to: Int) {
  require other.width == @width, 0 <= from <= to <= other.size
  claim @masks() == (old self).masks() + other.masks()[from..to]

  @words.extend(other.words[from * @width..to * @width])
  @size += to - from
  proof masks_follow(old self, other, from, to, self)
}

pub fn Cover.truncate(edit self, size: Size) {
  require size <= @size

  @words.truncate(size * @width)
  @size = size
}

pub fn Cover.extend(edit self, other: Cover) {
  require other.width == @width
  claim @masks() == (old self).masks() + other.masks()

  @extend_from(other, 0, other.size)
}

// All the masks of one or more covers, which are separate if the first one's are.
pub fn Cover.joined(take covers: List<Cover>) -> Cover {
  claim result.masks() == (old covers).flat_map(cover => cover.masks())

  var all = covers.remove(0)
  all.reserve(covers.sum(cover => cover.size))
  for cover in take covers { all.extend(cover) }

  all
}

// The masks of several covers, none of them empty. Copies share those.
pub data Listing { blocks: List<Frozen<Cover>>, is_separate: Bool }

pub inline fn Listing.each(self, visit: fn([u64])) {
  for block in @blocks {
    for at in 0..block.size { visit(block.mask(at)) }
  }
}

pub fn Listing.size(self) -> Size { @blocks.sum(block => block.size) }

// Keeps only the first of any masks that are equal, unless few can be.
pub fn Listing.drop_repeats(edit self) {
  var known = 0
  for block in @blocks {
    if block.is_separate { known = max(known, block.size) }
  }

  if @is_separate or @size() - known <= most_repeats { return }

  repeated = repeats_across(
    @blocks,
    block => block.value,
    (block, edit keys) => {
      for at in 0..block.size { keys.push(repeats.key_of(block.mask(at))) }
    },
    (a, b) => a == b,
  )
  if repeated.is_empty() { return }

  var firsts = Cover(@blocks[0].width, is_separate: false), at = 0, skipped = 0
  firsts.reserve(@size() - repeated.size)
  @each(mask => {
    if repeated.get(skipped) == at { skipped += 1 } else { firsts.push(mask) }
    at += 1
  })

  @blocks = [Frozen.of(firsts)]
}

// Numbers the masks of all the blocks in order, and returns those that are the same as an earlier
// one. add_keys adds a well mixed key for each of a block's masks, and the same masks have to get
// the same key.
pub inline fn repeats_across<T>(
  blocks: [T],
  masks_of: fn(T) -> read Cover,
  add_keys: fn(T, edit List<u32>),
  are_same: fn([u64], [u64]) -> Bool,
) -> List<Int> {
  var keys = List<u32>(), starts = List<Int>()
  keys.reserve_exact(blocks.sum(block => masks_of(block).size))
  for block in blocks {
    starts.push(keys.size)
    add_keys(block, edit keys)
  }

  repeats.repeated(keys, (a, b) => {
    ((block_a, at_a), (block_b, at_b)) = (place_of(starts, a), place_of(starts, b))
    are_same(masks_of(blocks[block_a]).mask(at_a), masks_of(blocks[block_b]).mask(at_b))
  })
}

// Which block has the mask of that number, and where, given the number that each block starts at.
inline fn place_of(starts: [Int], number: Int) -> (Int, Int) {
  block = starts.partition_point(start => start <= number) - 1
  (block, number - starts[block])
}

proof fn masks_are_apart(a: Int, b: Int, width: Int) {
  require width >= 0
  claim a == b or a * width + width <= b * width or b * width + width <= a * width
}

proof fn masks_follow(first: Cover, second: Cover, from: Int, to: Int, all: Cover) {
  spec width = all.width

  require first.width == width, second.width == width, 0 <= from <= to <= second.size
  require 0 <= from * width <= to * width <= second.words.size
  require all.size == first.size + to - from,
    all.words == first.words + second.words[from * width..to * width]

  claim all.masks() == first.masks() + second.masks()[from..to]

  prove every at in 0..first.size { all.masks()[at] == first.masks()[at] }
}
