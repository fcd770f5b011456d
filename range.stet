// Any number of families, such as all that a supplier sells or all that a buyer needs.

part of partmask

import ./packed/blocks { Blocks }
import ./packed/cover { Cover }
import ./packed/examples
import ./packed/merging
import ./packed/sets

// The parts that are in any of its families, which may overlap.
pub type Range { pub readonly catalog: Catalog, masks: Blocks }

pub fn Catalog.range(self, families: [Family]) -> Range {
  if @single_parts(families) is some(parts) {
    return Range { catalog: self, masks: Blocks.of_singles(parts) }
  }

  for family in families { @require_match(family.catalog) }

  var masks = Cover(@range_layout().width(), is_separate: families.size <= 1)
  masks.reserve(families.size)
  for family in families { masks.push_repacked(@contents.to_range, family.words) }
  Range { catalog: self, masks: Blocks.of(masks) }
}

// A list of fewer single parts than this is quicker to handle as masks.
const fewest_singles = 64

const families_per_batch = 4096

// Returns none unless there are many families, all of this catalog, and each has just one part.
fn Catalog.single_parts(self, families: [Family]) -> Singles? {
  coding = try @contents.coding
  if families.size < fewest_singles { return none }
  if families[..fewest_singles].any(family => @code_of(coding, family) == singles.not_single) {
    return none
  }

  var codes = List.filled(families.size, u64(0))
  codes.parallel_chunks(families_per_batch, (start, edit batch) => {
    for at, edit code in batch { code = @code_of(coding, families[start + at]) }
  })

  if codes.has(singles.not_single) { none } else { Singles(coding, codes) }
}

inline fn Catalog.code_of(self, coding: Coding, family: Family) -> u64 {
  if @matches(family.catalog) { coding.code_of(family.words) } else { singles.not_single }
}

pub fn Family.to_range(self) -> Range { @catalog.range([self]) }

pub fn Range.families(self) -> List<Family> {
  var families = List<Family>()
  for held in @masks.blocks {
    block = held.masks(@catalog.range_layout())
    families.reserve(block.size)
    for at in 0..block.size {
      var words = List.filled(@catalog.layout().width(), u64(0))
      @catalog.contents.to_family.apply(block.mask(at), edit words)
      families.push(Family { catalog: @catalog, words })
    }
  }

  families
}

// For the result of a large subtraction, this has to work the families out, so keep the answer.
pub fn Range.family_count(self) -> Size { @masks.mask_count(@catalog.range_layout()) }

pub fn Range.is_empty(self) -> Bool { @masks.blocks.is_empty() }

// The exact number of parts. One that's in several families is counted once.
pub fn Range.count(self) -> i128 { sets.count(@catalog.range_layout(), @masks) }

// The number of this range's parts that aren't in the other. It equals subtract(other).count(), but
// doesn't need the time or the memory to make those families.
pub fn Range.count_outside(self, other: Range) -> i128 {
  require @catalog.matches(other.catalog)

  sets.count_outside(@catalog.range_layout(), @masks, other.masks)
}

// Fails if the catalog has no such part, so that a misspelled option isn't taken for a gap.
pub fn Range.has(self, part: [Text]) -> Bool fails BadChoice {
  var mask = List.filled(@catalog.range_layout().width(), u64(0))
  @catalog.contents.to_range.apply(@catalog.mask_of_part(part), edit mask)
  @masks.has(@catalog.range_layout(), mask)
}

// Returns as many different parts as the limit, or all of them if there are fewer. The first part
// of each family comes before any others, and the same range always gives the same list.
pub fn Range.examples(self, limit: Size) -> List<Part> {
  attributes = @catalog.attributes()
  examples.pick(@catalog.range_layout(), @masks, limit).map(positions => {
    List.filled_by(positions.size, at => attributes[at].options[positions[at]])
  })
}

// The parts that are in both ranges. There's a family for each pair of families that share a part,
// so they're separate if those of both ranges are.
pub fn Range.intersect(self, other: Range) -> Range {
  require @catalog.matches(other.catalog)

  Range { catalog: @catalog, masks: sets.intersect(@catalog.range_layout(), @masks, other.masks) }
}

// The parts that are in either range. The families of both are kept as they are.
pub fn Range.union(self, other: Range) -> Range { @catalog.union([self, other]) }

// The parts that are in any of the ranges. Their families are kept as they are, in order.
pub fn Catalog.union(self, ranges: [Range]) -> Range {
  for range in ranges { @require_match(range.catalog) }

  blocks = ranges.flat_map(range => range.masks.blocks)
  Range { catalog: self, masks: Blocks { blocks, is_separate: false } }
}

// The parts of this range that aren't in the other, such as what a supplier can't provide. No part
// is in two of the result's families. That can take many families, which merged often reduces.
pub fn Range.subtract(self, other: Range) -> Range {
  require @catalog.matches(other.catalog)

  Range { catalog: @catalog, masks: sets.subtract(@catalog.range_layout(), @masks, other.masks) }
}

// The same parts, with none in two families.
pub fn Range.separated(self) -> Range { @subtract(@catalog.range([])) }

// The same parts, with families merged until no two can be without adding a part. Separate families
// stay separate. There may still be a way to describe the parts with fewer.
pub fn Range.merged(self) -> Range {
  Range { catalog: @catalog, masks: merging.merge(@catalog.range_layout(), @masks) }
}

// For each supplier's range, the parts that no other supplier has, as separate families.
pub fn Catalog.sole_sources(self, suppliers: [Range]) -> List<Range> {
  for supplier in suppliers { @require_match(supplier.catalog) }

  covers = sets.exclusive(@range_layout(), suppliers.map(supplier => supplier.masks))
  covers.map(masks => Range { catalog: self, masks })
}
