// The plain version of the package, which lists every part, and random ranges to compare it on.
import partmask { Catalog, Family, Group, Part, Range, Row }
import random
import ../bench/numbering { numbered, numbers }
import ./helpers { family_of }

pub type Parts = Set<Part>
pub type Choices = List<(Text, List<Text>)>

pub fn listed(choices: Choices) -> List<Part> {
  var parts: List<Part> = [[]]
  for (_, options) in choices {
    parts = parts.flat_map(part => options.map(option => part + [option]))
  }

  parts
}

// A part that's in several families is here once for each.
pub fn with_repeats(range: Range) -> List<Part> {
  range.families().flat_map(family => listed(family.choices()))
}

pub fn parts_of(range: Range) -> Parts { Set.of(with_repeats(range)) }

// Whether the range has just these parts, each in one family, and no family that's empty.
pub fn has_once_each(range: Range, parts: Parts) -> Bool {
  all = with_repeats(range)
  Set.of(all) == parts
    and all.size == parts.size
    and range.families().all(family => family.choices().all(((_, options)) => options.size > 0))
}

// Asks a numbered catalog's range each question that doesn't need its families.
pub fn expect_parts(range: Range, parts: Parts) {
  expect range.count() == parts.size and range.is_empty() == parts.is_empty()
  expect range.page(0, parts.size + 1) == in_catalog_order(parts.keys())
  expect range.breakdown(["a1"]) == breakdown(parts, [1])

  examples = range.examples(parts.size + 1)
  expect examples.size == parts.size and Set.of(examples) == parts
  expect range.sample(10, seed: 1).count(part => range.has(part)) == min(parts.size, 10)
}

// Whether the parts are every combination of the options that they have.
pub fn is_one_family(parts: Parts) -> Bool {
  all = parts.keys()
  var combinations = 1
  for at in 0..all[0].size { combinations *= Set.of(all.map(part => part[at])).size }
  combinations == parts.size
}

// These three are for numbered catalogs, where an option's name is its position.
pub fn in_catalog_order(parts: [Part]) -> List<Part> {
  parts.sorted_by(part => part.map(option => option.to_int() else panic("it's numbered")))
}

pub fn breakdown(parts: Parts, attributes: [Int]) -> List<Row> {
  var counts = Map<Part, Int>()
  for part in parts { counts.increment(attributes.map(at => part[at])) }
  in_catalog_order(counts.keys()).map(options => {
    Row { count: counts.get(options) else panic("it's a key"), options }
  })
}

// Tries each combination of names in order, on every part.
pub fn breakdown_by_groups(parts: [Part], attributes: [(Int, List<Group>)]) -> List<Row> {
  if parts.is_empty() { return [] }
  (at, groups) = attributes.first() else return [Row { options: [], count: parts.size }]

  others = breakdown(Set.of(parts), [at])
    .map(row => Group { name: row.options[0], options: row.options })
    .filter(alone => not groups.any(group => group.options.has(alone.name)))
  (groups + others).flat_map(group => {
    fitting = parts.filter(part => group.options.has(part[at]))
    breakdown_by_groups(fitting, attributes[1..])
      .map(row => Row { options: List.filled(1, group.name) + row.options, count: row.count })
  })
}

// A random catalog. Its fields can be wide, so that they cross words, but its families only use a
// few options of each, so that they overlap and can be listed.
pub data World {
  rng: random.Rng,
  catalog: Catalog,
  in_use: List<List<Text>>,
  // An attribute of which most families have one option, so that they fall into shards.
  kind: Int?,
}

pub fn World.new(seed: u64) -> World {
  var rng = random.new(seed)
  shapes: List<List<Int>> = [[9], [8, 8], [5, 4, 5], [3, 4, 3, 3], [2, 2, 3, 2, 2, 2]]
  shape = shapes[rng.below(shapes.size)]
  var sizes = shape.map(used => used + [0, 0, 0, 20, 61, 130][rng.below(6)])

  // Masks that are too wide for a vector are handled by other code.
  if rng.chance(0.3) { sizes[rng.below(shape.size)] += 520 }
  in_use = List.filled_by(shape.size, at => rng.sample(numbers(0, sizes[at]), shape[at]))
  kind: Int? = if rng.chance(0.5) { rng.below(shape.size) } else { none }
  World { rng, catalog: numbered(sizes), in_use, kind }
}

// Returns a family, and its parts. The breadth is the chance that an attribute isn't narrowed.
pub fn World.family(edit self, breadth: F64) -> (Family, Parts) {
  var choices = Choices()
  for at, options in @in_use {
    most = @rng.between(1, options.size)
    count = if @rng.chance(breadth) { options.size } else { @rng.between(most.ceil_div(2), most) }
    is_kind = @kind == at and breadth < 1.0 and @rng.chance(0.995)
    choices.push(("a{at}", @rng.sample(options, if is_kind { 1 } else { count })))
  }

  (@catalog.family(choices), Set.of(listed(choices)))
}

// Returns a range of single parts, some of them repeated, and its parts.
pub fn World.stock(edit self) -> (Range, Parts) {
  var families = List<Family>(), parts = Parts()
  for _ in 0..@rng.between(60, 250) {
    part = @in_use.map(options => options[@rng.below(options.size)])
    families.push(family_of(@catalog, part))
    parts.add(part)
  }

  // One broader family makes it an ordinary range.
  if @rng.chance(0.2) {
    (family, its_parts) = @family(0.0)
    families.push(family)
    parts.add_all(its_parts)
  }

  range = @catalog.range(families)
  expect range.families() == families and range.family_count() == families.size
  expect @catalog.range_of(families.map(family => family.choices())).families() == families
  (range, parts)
}

// Returns a range, and its parts.
pub fn World.range(edit self) -> (Range, Parts) {
  if @rng.chance(0.15) { return @stock() }

  var families = List<Family>(), parts = Parts()
  breadth = [0.0, 0.0, 0.4][@rng.below(3)]
  most = if @kind is none { [3, 8, 40][@rng.below(3)] } else { [8, 40, 100][@rng.below(3)] }
  for _ in 0..@rng.between(0, most) {
    (family, its_parts) = @family(breadth)
    families.push(family)
    parts.add_all(its_parts)
  }

  (@catalog.range(families), parts)
}

// Returns a range as it's given, a subtraction and an intersection, each with its parts.
pub fn World.results(edit self) -> List<(Range, Parts)> {
  (a, in_a) = @range()
  (b, in_b) = @range()
  [(a, in_a), (a.subtract(b), in_a.difference(in_b)), (a.intersect(b), in_a.intersection(in_b))]
}
