// How a range holds its masks: in blocks, some of which only say how to make theirs.

import parallel
import ./cover { Cover, Listing }
import ./layout { Layout, contains }
import ./remainder { Remainder }
import ./selection { Selection }
import ./singles { Singles }

// A listing can gain this many masks before its repeats are looked for.
const most_unchecked = 1 << 20

// Every block but a selected one has at least one mask. Copies share their memory.
pub type Block =
  | listed(Frozen<Cover>)

  // The masks would take far more room than what they're made from, and counting them is quicker
  // than making them, so they're made for each call that needs them. They're the same every time.
  | unlisted(Frozen<Remainder>)

  // These are unlisted too, but would take too many remainders to describe. There may be none,
  // since finding the first can take far longer than the question that the block was made for.
  | selected(Frozen<Selection>)

  // The masks have the parts that are in both a and b. They outnumber those, and overlap more, so
  // they're counted from them.
  | common(masks: Frozen<Cover>, a: Frozen<Cover>, b: Frozen<Cover>)

  // Each mask has just one part.
  | singles(Frozen<Singles>)

pub data Blocks {
  blocks: List<Block>,
  is_separate: Bool,  // This is true only if no two masks overlap.

  // If this is set, masks of different blocks have no option in common in the field at that
  // position.
  split_by: Size? = none,
} where blocks.all(block => block.is_unlisted() or block.stored_size() > 0)

pub fn Block.of(take masks: Cover) -> Block? {
  if masks.size == 0 { none } else { :listed(Frozen.of(masks)) }
}

// Lists the remainder's masks if there are no more than the limit.
pub fn Block.left(layout: Layout, take left: Remainder, limit: Size) -> Block? {
  first = left.first_masks(layout, limit + 1)
  if first.size <= limit { Block.of(first) } else { :unlisted(Frozen.of(left)) }
}

fn Block.is_unlisted(self) -> Bool { self is :unlisted(_) | :selected(_) }

// The block's masks, in order.
pub fn Block.masks(self, layout: Layout) -> Frozen<Cover> {
  match self {
    :listed(masks) | :common(masks, _, _) => masks
    :unlisted(left) => Frozen.of(left.list(layout))
    :selected(parts) => Frozen.of(parts.first_masks(layout, Int.max_value()))
    :singles(parts) => Frozen.of(parts.masks(layout))
  }
}

// The block's masks, or enough of the first ones to start with that many different parts. Repeats
// may be left out.
pub fn Block.first_masks(self, layout: Layout, wanted: Size) -> Frozen<Cover> {
  match self {
    :listed(masks) | :common(masks, _, _) => masks
    :unlisted(left) => Frozen.of(left.first_masks(layout, wanted))
    :selected(parts) => Frozen.of(parts.first_masks(layout, wanted))
    :singles(parts) => Frozen.of(parts.first_different(wanted).masks(layout))
  }
}

pub fn Blocks.of(take masks: Cover) -> Blocks {
  claim result.stored_masks() == (old masks).masks()

  is_separate = masks.is_separate
  Blocks { blocks: if Block.of(masks) is some(block) { [block] } else { [] }, is_separate }
}

// The masks, if they're all in listed blocks.
pub spec fn Blocks.stored_masks(self) -> List<List<u64>>? {
  if not @blocks.all(block => block is :listed(_)) { return none }
  @blocks.flat_map(block => if block is :listed(cover) { cover.masks() } else { [] })
}

pub fn Blocks.of_singles(take parts: Singles) -> Blocks {
  is_separate = parts.repeats.is_empty()
  Blocks {
    blocks: if parts.codes.is_empty() { [] } else { [:singles(Frozen.of(parts))] },
    is_separate,
  }
}

pub fn Blocks.of_selection(take parts: Selection) -> Blocks {
  Blocks { blocks: [:selected(Frozen.of(parts))], is_separate: true }
}

// The blocks of all the ranges, in order.
pub fn Blocks.joined(ranges: [Blocks]) -> Blocks {
  Blocks { blocks: ranges.flat_map(range => range.blocks), is_separate: false }
}

pub fn Blocks.is_empty(self, layout: Layout) -> Bool {
  @blocks.all(block => block is :selected(_))
    and @blocks.all(block => block.first_masks(layout, 1).size == 0)
}

pub fn Blocks.has_unlisted(self) -> Bool { @blocks.any(block => block.is_unlisted()) }

// The number of masks, apart from the unlisted ones.
pub fn Blocks.stored_size(self) -> Size { @blocks.sum(block => block.stored_size()) }

fn Block.stored_size(self) -> Size {
  match self {
    :listed(masks) | :common(masks, _, _) => masks.size
    :unlisted(_) | :selected(_) => 0
    :singles(parts) => parts.codes.size
  }
}

// The masks to work on. A long list's repeats are left out, since each would multiply the work.
pub fn Blocks.listing(self, layout: Layout) -> Listing {
  var listing = Listing { blocks: [], is_separate: @is_separate or @blocks is [:singles(_)] }
  var checked = 0, unchecked = 0
  for block in @blocks {
    // Repeats are dropped along the way, or a union of the same lists would hold them all at once.
    if unchecked > max(checked, most_unchecked) {
      listing.drop_repeats()
      (checked, unchecked) = (listing.size(), 0)
    }

    masks = match block {
      :singles(parts) if not parts.repeats.is_empty() => Frozen.of(parts.different().masks(layout))
      else => block.masks(layout)
    }

    unchecked += masks.size
    if masks.size > 0 { listing.blocks.push(masks) }
  }

  listing.drop_repeats()
  listing
}

// The same blocks, with the masks of any unlisted ones worked out. Repeats are kept.
pub fn Blocks.expanded(self, layout: Layout) -> Blocks {
  if not @has_unlisted() { return self }

  covers = parallel.map(@blocks, block => block.masks(layout))
  Blocks {
    ..self,
    blocks: covers.filter(masks => masks.size > 0).map(masks => Block.listed(masks)),
  }
}

pub fn Blocks.mask_count(self, layout: Layout) -> Size {
  parallel
    .map(@blocks, block => match block {
      :unlisted(left) => left.mask_count(layout)
      :selected(parts) => parts.mask_count(layout)
      else => block.stored_size()
    })
    .sum()
}

// The part is a mask with one option in each field.
pub fn Blocks.has(self, layout: Layout, part: [u64]) -> Bool {
  @blocks.any(block => match block {
    :listed(masks) | :common(masks, _, _) => masks.any(mask => contains(mask, part))
    :unlisted(left) => left.has(layout, part)
    :selected(parts) => parts.has(layout, part)
    :singles(parts) => parts.has(layout, part)
  })
}

// Whether no part is in two blocks.
pub fn Blocks.are_apart(self) -> Bool { @is_separate or @split_by is not none or @blocks.size <= 1 }

// If it's an intersection whose masks would be slow to count, returns two ranges that share just
// its parts. Its blocks are from different shards, so one's sides don't meet another's.
pub fn Blocks.sides(self) -> (Blocks, Blocks)? {
  if not @are_apart() or not @blocks.any(block => block is :common(_, _, _)) { return none }

  first = @blocks.map(block => if block is :common(_, a, _) { Block.listed(a) } else { block })
  second = @blocks.map(block => if block is :common(_, _, b) { Block.listed(b) } else { block })
  (Blocks { blocks: first, is_separate: false }, Blocks { blocks: second, is_separate: false })
}
