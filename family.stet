// One family of parts, such as bolts in any of six threads, nine lengths and three finishes.

part of partmask

import ./packed/bits
import ./packed/blocks { Blocks }
import ./packed/cutting
import ./packed/meaning { Variant }

// Every combination of some options of each attribute. It always has at least one part.
pub type Family {
  pub readonly catalog: Catalog,

  // There's a bit for each option, in the catalog's order, from the lowest bit of the first word.
  pub readonly words: List<u64>,
} where catalog.layout().is_family(words)

spec fn Family.holds(self, part: Variant) -> Bool { @catalog.layout().holds(@words, part) }

// Catalogs that match have the same names, and so the same layout. A proof can't know that of a
// hash.
spec fn Family.is_like(self, other: Family) -> Bool {
  identical(@catalog.layout(), other.catalog.layout())
}

// This leaves out the attributes that can have any option, as in "thread=M6|M8, finish=zinc".
pub Family is Shown {
  fn text(self) -> Text {
    var limits = List<Text>()
    for at, (name, options) in @choices() {
      if options.size < @catalog.attributes()[at].options.size {
        limits.push("{name}={options.join("|")}")
      }
    }

    if limits.is_empty() { "any part" } else { limits.join(", ") }
  }
}

// The family's options of every attribute, in the form that Catalog.family takes.
pub fn Family.choices(self) -> List<(Text, List<Text>)> {
  var choices = List<(Text, List<Text>)>()
  for at, attribute in @catalog.attributes() {
    positions = @catalog.layout().fields[at].options(@words)
    choices.push((attribute.name, positions.map(position => attribute.options[position])))
  }

  choices
}

pub fn Family.count(self) -> i128 {
  claim result == meaning.all_parts(@catalog.layout().fields).count(part => @holds(part))

  @catalog.layout().count(@words)
}

// Fails if the catalog has no such part, so that a misspelled option isn't taken for a gap.
pub fn Family.has(self, part: [Text]) -> Bool fails BadChoice {
  layout.contains(@words, @catalog.mask_of_part(part))
}

// Whether this family has every part of the other.
pub fn Family.covers(self, other: Family) -> Bool {
  require @catalog.matches(other.catalog)
  claim if @is_like(other) {
    result == every part: Variant {
      if other.holds(part) { @holds(part) }
    }
  }

  proof layout.covering_is_exact(other.catalog.layout(), @words, other.words)
  layout.contains(@words, other.words)
}

// The parts that are in both families, or none if they share no part.
pub fn Family.intersect(self, other: Family) -> Family? {
  require @catalog.matches(other.catalog)
  claim if @is_like(other) {
    every part: Variant {
      (result is some(both) and both.holds(part)) == (@holds(part) and other.holds(part))
    }
  }

  if not @catalog.layout().overlap(@words, other.words) { return none }
  Family {
    catalog: @catalog,
    words: List.filled_by(@words.size, at => @words[at] & other.words[at]),
  }
}

// The parts of this family that aren't in the other, as separate families. There's at most one for
// each attribute.
pub fn Family.subtract(self, other: Family) -> Range {
  require @catalog.matches(other.catalog)

  // Each uncovered part is in exactly one of the range's masks, and no other part is in any.
  claim if @is_like(other) {
    result.parts.masks.stored_masks() is some(masks) and every part: Variant {
      meaning.times(result.catalog.range_layout().fields, masks, part)
        == Int(@holds(part) and not other.holds(part))
    }
  }

  (region, cutter) = (@catalog.to_mask(@words), @catalog.to_mask(other.words))
  masks = cutting.subtract(@catalog.range_layout(), region, cutter)
  Range { catalog: @catalog, parts: PartSet(Blocks.of(masks)) }
}

// One family with the parts of both, or none if it would have to have other parts too.
pub fn Family.merge(self, other: Family) -> Family? {
  require @catalog.matches(other.catalog)

  // It adds no part, and loses none.
  claim if @is_like(other) and result is some(merged) {
    every part: Variant { merged.holds(part) == (@holds(part) or other.holds(part)) }
  }

  // It only refuses if the family with the options of both has a part that neither has.
  claim if @is_like(other) and result is none {
    any part: Variant {
      @catalog.layout().holds(bits.either(@words, other.words), part)
        and not @holds(part)
        and not other.holds(part)
    }
  }

  if not @catalog.layout().can_merge(@words, other.words) { return none }
  Family {
    catalog: @catalog,
    words: List.filled_by(@words.size, at => @words[at] | other.words[at]),
  }
}
