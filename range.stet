// Any number of families, such as all that a supplier sells or all that a buyer needs.

part of partmask

import ./packed/axes { Axis }
import ./packed/breakdowns
import ./packed/examples { Positions }
import ./packed/part_sets { PartSet }
import ./packed/ranks
import ./packed/seeking

// The parts that are in any of its families, which may overlap.
pub type Range { pub readonly catalog: Catalog, parts: PartSet }

// One line of a breakdown: an option or a group of each attribute that was named, and how many
// parts fit them.
pub data Row { options: List<Text>, count: i128 }

pub fn Catalog.range(self, families: [Family]) -> Range {
  masks = @contents.to_range.gather(families.size, (at, edit words) => {
    @require_match(families[at].catalog)
    for word, bits in families[at].words { words[word] = bits }
  })

  Range { catalog: self, parts: PartSet(masks) }
}

// The range of the families that Catalog.family would make from each line's choices. It fails as
// that would for the first bad line, and is several times quicker for a long list.
pub fn Catalog.range_of(self, lines: [List<(Text, List<Text>)>]) -> Range fails BadChoice {
  masks =
    @contents.to_range.gather(lines.size, (at, edit words) => @add_choices(edit words, lines[at]))
  Range { catalog: self, parts: PartSet(masks) }
}

pub fn Family.to_range(self) -> Range { @catalog.range([self]) }

// A large result can have billions, and this takes whatever time and memory they need.
pub fn Range.families(self) -> List<Family> {
  var families = List<Family>()
  for held in @parts.masks.blocks {
    block = held.masks(@catalog.range_layout())
    families.reserve(block.size)
    for at in 0..block.size { families.push(@catalog.to_family(block.mask(at))) }
  }

  families
}

// For the result of a large subtraction, this has to work the families out, so keep the answer.
pub fn Range.family_count(self) -> Size { @parts.masks.mask_count(@catalog.range_layout()) }

pub fn Range.is_empty(self) -> Bool { @parts.masks.is_empty(@catalog.range_layout()) }

// The exact number of parts. One that's in several families is counted once.
pub fn Range.count(self) -> i128 { @parts.count(@catalog.range_layout()) }

// The number of this range's parts that aren't in the other. It equals subtract(other).count(), but
// doesn't need the time or the memory to make those families.
pub fn Range.count_outside(self, other: Range) -> i128 {
  require @catalog.matches(other.catalog)

  @parts.count_outside(@catalog.range_layout(), other.parts)
}

// Fails if the catalog has no such part, so that a misspelled option isn't taken for a gap.
pub fn Range.has(self, part: [Text]) -> Bool fails BadChoice {
  @parts.has(@catalog.range_layout(), @catalog.to_mask(@catalog.mask_of_part(part)))
}

// Returns as many different parts as the limit, or all of them if there are fewer. The first part
// of each family comes before any others, and the same range always gives the same list.
pub fn Range.examples(self, limit: Size) -> List<Part> {
  @catalog.to_parts(examples.pick(@catalog.range_layout(), @parts.masks, limit))
}

fn Catalog.to_parts(self, found: [Positions]) -> List<Part> {
  attributes = @attributes()
  found.map(
    positions => List.filled_by(positions.size, at => attributes[at].options[positions[at]])
  )
}

// The parts are numbered from 0 in catalog order: by the first attribute, then the second, with
// options as the catalog lists them. Returns those from the position on, up to the limit or the
// end.
pub fn Range.page(self, position: i128, limit: i128) -> List<Part> {
  require position >= 0, limit >= 0

  @parts_at(count => ranks.page(count, position, limit))
}

// Returns as many different parts as the limit, or all of them if there are fewer, in catalog
// order. Over the seeds, every part is equally likely. A seed always picks the same ones of the
// same parts.
pub fn Range.sample(self, limit: i128, seed: Int) -> List<Part> {
  require limit >= 0

  @parts_at(count => ranks.sample(count, limit, seed))
}

fn Range.parts_at(self, choose: fn(i128) -> List<i128>) -> List<Part> {
  @catalog.to_parts(seeking.parts_at(@catalog.range_layout(), @parts, choose))
}

// Has a row for each combination of these attributes' options that some part has. The rows are
// sorted by the first attribute that's named, then the second, with options in the catalog's order.
pub fn Range.breakdown(self, attributes: [Text]) -> List<Row> fails BadChoice {
  var along = List<Axis>()
  for name in attributes { along.push(@catalog.next_axis(along, name)) }
  @rows(along, along.map(_ => List<Text>()))
}

fn Range.rows(self, along: [Axis], group_names: [List<Text>]) -> List<Row> {
  all = @catalog.attributes()
  breakdowns.of(@catalog.range_layout(), @parts, along).map(row => Row {
    options: List.filled_by(along.size, at => {
      along[at].name_of(row.labels[at], group_names[at], all[along[at].field_at].options)
    }),
    count: row.parts,
  })
}

// The parts that are in both ranges. Which families it divides them into isn't promised, but
// they're separate if those of both ranges are.
pub fn Range.intersect(self, other: Range) -> Range {
  require @catalog.matches(other.catalog)

  Range { catalog: @catalog, parts: @parts.intersect(@catalog.range_layout(), other.parts) }
}

// The parts that are in either range. The families of both are kept as they are.
pub fn Range.union(self, other: Range) -> Range { @catalog.union([self, other]) }

// The parts that are in any of the ranges. Their families are kept as they are, in order.
pub fn Catalog.union(self, ranges: [Range]) -> Range {
  for range in ranges { @require_match(range.catalog) }

  Range { catalog: self, parts: part_sets.union(ranges, range => range.parts) }
}

// The parts of this range that aren't in the other, such as what a supplier can't provide. No part
// is in two of the result's families. That can take many families, which merged often reduces.
pub fn Range.subtract(self, other: Range) -> Range {
  require @catalog.matches(other.catalog)

  Range { catalog: @catalog, parts: @parts.subtract(@catalog.range_layout(), other.parts) }
}

// The same parts, with none in two families.
pub fn Range.separated(self) -> Range { @subtract(@catalog.range([])) }

// The same parts, with families merged until no two can be without adding a part. Separate families
// stay separate. There may still be a way to describe the parts with fewer.
pub fn Range.merged(self) -> Range {
  Range { catalog: @catalog, parts: @parts.merged(@catalog.range_layout()) }
}

// For each supplier's range, the parts that no other supplier has, as separate families.
pub fn Catalog.sole_sources(self, suppliers: [Range]) -> List<Range> {
  for supplier in suppliers { @require_match(supplier.catalog) }

  sole = part_sets.exclusive(@range_layout(), suppliers.map(supplier => supplier.parts))
  sole.map(parts => Range { catalog: self, parts })
}
