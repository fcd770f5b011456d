// The attributes and options that parts are described by, and the step from their names to bits.

part of partmask

import sha256
import ./names { Names }
import ./packed/gathering { Conversion }
import ./packed/layout { Layout }
import ./packed/repacking { Repacking }

pub data Attribute { name: Text, options: List<Text> }

// One option of each attribute, in the catalog's order.
pub type Part = List<Text>

// Every combination of its attributes' options is a part. Copies share their memory, so each family
// keeps its own.
pub type Catalog { contents: Frozen<Contents> }

// Without this, other packages couldn't compare families with ==.
pub Catalog is Equal

type Contents {
  attributes: List<Attribute>,
  attribute_names: Names,
  option_names: Names,  // An option's scope is its attribute's position, and its number is its bit.

  // A family's words have no gaps. A range's masks may, so that they're quicker to compare.
  layout: Layout,
  to_range: Conversion,
  to_family: Repacking,
  fingerprint: [u8; 32],  // A hash of all the names, so that catalogs are quick to compare.
}
  claim @layout.has_sizes(@attributes.map(attribute => attribute.options.size))
  claim @to_range.repacking.converts(@layout, @to_range.layout)
  claim @to_family.converts(@to_range.layout, @layout)

pub Contents is Equal

pub type BadCatalog =
  | no_attributes
  | no_options(attribute: Text)
  | repeated_attribute(attribute: Text)
  | repeated_option(attribute: Text, option: Text)
  | too_many_parts

BadCatalog is Shown {
  fn text(self) -> Text {
    match self {
      :no_attributes => "a catalog needs at least one attribute"
      :no_options(attribute) => "{attribute} has no options"
      :repeated_attribute(attribute) => "two attributes are named {attribute}"
      :repeated_option(attribute, option) => "{attribute} has two options named {option}"
      :too_many_parts => "the catalog has 2^127 parts or more, which a count can't hold"
    }
  }
}

// Why a description of a family or a part doesn't fit the catalog.
pub type BadChoice =
  | unknown_attribute(attribute: Text)
  | unknown_option(attribute: Text, option: Text)
  | repeated_attribute(attribute: Text)
  | no_options(attribute: Text)
  | wrong_size(expected: Int, found: Int)

BadChoice is Shown {
  fn text(self) -> Text {
    match self {
      :unknown_attribute(attribute) => "the catalog has no attribute named {attribute}"
      :unknown_option(attribute, option) => "{attribute} has no option named {option}"
      :repeated_attribute(attribute) => "{attribute} is given twice"
      :no_options(attribute) => "no option of {attribute} is chosen"
      :wrong_size(expected, found) =>
        "a part has one option for each attribute, so {expected} and not {found}"
    }
  }
}

pub fn Catalog.new(take attributes: List<Attribute>) -> Catalog fails BadCatalog {
  if attributes.is_empty() { fail :no_attributes }

  var attribute_names = Names(attributes.size)
  for attribute in attributes {
    if not attribute_names.add(0, attribute.name) { fail :repeated_attribute(attribute.name) }
  }

  option_names = option_names_of(attributes)
  packing = Layout.of(attributes.map(attribute => attribute.options.size)) else fail :too_many_parts
  range_layout = packing.for_vectors()
  contents = Contents {
    fingerprint: fingerprint_of(attributes),
    to_range: Conversion(packing, range_layout),
    to_family: Repacking(range_layout, packing),
    attributes,
    attribute_names,
    option_names,
    layout: packing,
  }

  Catalog { contents: Frozen.of(contents) }
}

pub fn Catalog.attributes(self) -> [Attribute] { @contents.attributes }

// Whether two catalogs have the same attributes and options, in the same order. Only then do their
// bits mean the same, so every call that combines families or ranges requires it.
pub fn Catalog.matches(self, other: Catalog) -> Bool {
  @contents.fingerprint == other.contents.fingerprint
}

// The family of every part.
pub fn Catalog.everything(self) -> Family { Family { catalog: self, words: @layout().everything } }

// The family with the chosen options, as in [("thread", ["M6", "M8"]), ("finish", ["zinc"])]. An
// attribute that isn't named keeps all its options.
pub fn Catalog.family(self, choices: [(Text, List<Text>)]) -> Family fails BadChoice {
  var words = List.filled(@layout().width(), u64(0))
  @add_choices(edit words, choices)
  Family { catalog: self, words }
}

// The mask has to start empty.
inline fn Catalog.add_choices(self, edit mask: [u64], choices: names.Choices) fails BadChoice {
  if not names.mark_usual(@contents.attribute_names, @contents.option_names, choices, edit mask) {
    @set_any_choices(edit mask, choices)
  }
}

fn Catalog.set_any_choices(self, edit mask: [u64], choices: names.Choices) fails BadChoice {
  mask.fill(0)
  for (name, options) in choices {
    at = @contents.attribute_names.number_of(0, name) else fail :unknown_attribute(name)
    if @layout().fields[at].count(mask) > 0 { fail :repeated_attribute(name) }
    if options.is_empty() { fail :no_options(name) }
    for option in options { @add_option(edit mask, at, option) }
  }

  for field in @layout().fields {
    if field.count(mask) == 0 { field.fill(edit mask) }
  }
}

// The axis for a breakdown's next attribute, with no groups yet.
fn Catalog.next_axis(self, earlier: [Axis], name: Str) -> Axis fails BadChoice {
  at = @contents.attribute_names.number_of(0, name) else fail :unknown_attribute(name)
  if earlier.any(axis => axis.field_at == at) { fail :repeated_attribute(name) }
  Axis(at)
}

// This is for the items of a list. A `require` on the whole list would give each caller a warning.
inline fn Catalog.require_match(self, other: Catalog) {
  if not @matches(other) { panic("families of different catalogs can't be combined") }
}

fn Catalog.layout(self) -> read Layout { @contents.layout }

fn Catalog.range_layout(self) -> read Layout { @contents.to_range.layout }

// A range's mask for a family's words.
fn Catalog.to_mask(self, words: [u64]) -> List<u64> {
  @contents.to_range.repacking.convert(@layout(), @range_layout(), words)
}

// The family for one of a range's masks.
inline fn Catalog.to_family(self, mask: [u64]) -> Family {
  claim if @range_layout().is_filled(mask) {
    every part: Variant { result.holds(part) == @range_layout().holds(mask, part) }
  }

  Family { catalog: self, words: @contents.to_family.convert(@range_layout(), @layout(), mask) }
}

fn Catalog.mask_of_part(self, part: [Text]) -> List<u64> fails BadChoice {
  if part.size != @attributes().size { fail :wrong_size(@attributes().size, part.size) }

  var mask = List.filled(@layout().width(), u64(0))
  for at, option in part { @add_option(edit mask, at, option) }
  mask
}

fn Catalog.add_option(self, edit mask: [u64], attribute: Size, option: Str) fails BadChoice {
  bit = @bit_of(attribute, option)
  mask[bit / 64] |= u64(1) << (bit % 64)
}

inline fn Catalog.bit_of(self, attribute: Size, option: Str) -> Size fails BadChoice {
  @contents.option_names.number_of(attribute, option)
    else fail :unknown_option(@attributes()[attribute].name, option)
}

fn option_names_of(attributes: [Attribute]) -> Names fails BadCatalog {
  var all = Names(attributes.sum(attribute => attribute.options.size))
  for at, attribute in attributes {
    if attribute.options.is_empty() { fail :no_options(attribute.name) }
    for option in attribute.options {
      if not all.add(at, option) { fail :repeated_option(attribute.name, option) }
    }
  }

  all
}

// The sizes keep different lists of names from running together into the same text.
fn fingerprint_of(attributes: [Attribute]) -> [u8; 32] {
  var hash = sha256.Sha256.new()
  for attribute in attributes {
    hash.add("{attribute.options.size} {attribute.name.size} {attribute.name}")
    for option in attribute.options { hash.add("{option.size} {option}") }
  }

  hash.digest()
}
