// A range's masks, and for a large result, a recipe that says what it was made from.
//
// A subtraction can leave millions of masks where it was given thousands. Counting what those share
// with anything else would take seconds or hours, but the same count follows from a few counts of
// the ranges that it all began with. A further result's masks can be made from those too. A recipe
// never changes which parts a set has.

import ./blocks { Blocks }
import ./layout { Layout }
import ./merging
import ./sets
import ./terms { Case, Sum }

// A result has a recipe if it has more than this many masks for each that it was made from, and
// this many more in all.
const masks_per_source_mask = 2
const masks_besides = 1024

// A recipe of more terms than this is only kept if it saves work. Counting one of a result's masks
// takes about as long as this many of a term's.
const few_terms = 16
const work_per_mask = 4

// Finding sole sources from recipes compares each pair of sets, which is slow for more than this.
const most_sets_to_compare = 64

pub type PartSet { pub readonly masks: Blocks, recipe: Frozen<Recipe>? = none }

// The sum's numbers are positions among the sources, none of which has an unlisted block.
data Recipe {
  sources: List<Frozen<Blocks>>,
  sum: Sum,

  // Whether the masks came straight from the sources. Then they're as quick to count as the sum.
  is_first_hand: Bool,
}

pub fn PartSet.new(take masks: Blocks) -> PartSet { PartSet { masks } }

pub fn PartSet.has_recipe(self) -> Bool { @recipe is not none }

pub fn PartSet.count(self, layout: Layout) -> i128 {
  if @recipe is some(recipe) and not (recipe.is_first_hand and @masks.are_apart()) {
    return recipe.count(layout)
  }

  sets.count(layout, @masks)
}

// The number of parts that the other lacks.
pub fn PartSet.count_outside(self, layout: Layout, other: PartSet) -> i128 {
  if (@has_recipe() or other.has_recipe()) and outside_recipe(self, other) is some(recipe) {
    return recipe.count(layout)
  }

  sets.count_outside(layout, @masks, other.masks)
}

pub fn PartSet.intersect(self, layout: Layout, other: PartSet) -> PartSet {
  if (@masks.has_unlisted() or other.masks.has_unlisted())
      and common_recipe(self, other)?.make(layout, [copy self, copy other]) is some(common) {
    return common
  }

  masks = sets.intersect(layout, @masks, other.masks)
  if not is_large(masks, @source_size() + other.source_size()) { return PartSet { masks } }
  with_recipe(masks, common_recipe(self, other))
}

pub fn PartSet.subtract(self, layout: Layout, other: PartSet) -> PartSet {
  if (@masks.has_unlisted() or other.masks.has_unlisted())
      and outside_recipe(self, other)?.make(layout, [copy self, copy other]) is some(left) {
    return left
  }

  masks = sets.subtract(layout, @masks, other.masks)
  if not is_large(masks, @source_size() + other.source_size()) { return PartSet { masks } }
  with_recipe(masks, outside_recipe(self, other))
}

pub fn PartSet.merged(self, layout: Layout) -> PartSet {
  masks = merging.merge(layout, @masks)
  if not is_large(masks, @source_size()) { return PartSet { masks } }
  PartSet { masks, recipe: @recipe }
}

pub fn union(all: [PartSet]) -> PartSet {
  masks = Blocks.joined(all.map(set => set.masks))
  if not all.any(set => set.has_recipe()) { return PartSet { masks } }
  with_recipe(masks, union_recipe(all))
}

// For each set, its parts that are in none of the others.
pub fn exclusive(layout: Layout, all: [PartSet]) -> List<PartSet> {
  has_unlisted = all.any(set => set.masks.has_unlisted())
  if has_unlisted and exclusive_by_recipes(layout, all) is some(sole) { return sole }

  results = sets.exclusive(layout, all.map(set => set.masks))
  if has_unlisted { return results.map(masks => PartSet { masks }) }

  sources = all.map(set => Frozen.of(set.masks))
  size = all.sum(set => set.masks.stored_size())
  List.filled_by(all.size, owner => {
    if not is_large(results[owner], size) { return PartSet { masks: results[owner] } }
    others = List.filled_by(all.size - 1, at => at + Int(at >= owner))
    with_recipe(results[owner], Recipe { sources, sum: Sum.of(owner, others), is_first_hand: true })
  })
}

fn exclusive_by_recipes(layout: Layout, all: [PartSet]) -> List<PartSet>? {
  if all.size > most_sets_to_compare { return none }

  var sources = List<Frozen<Blocks>>(), sums = List<Sum>(), sole = List<PartSet>()
  for set in all { sums.push(try set.sum_among(edit sources)) }
  for owner, owned in sums {
    var sum = copy owned
    for at, other in sums {
      if at != owner { sum = try sum.without(other) }
    }

    sole.push(try Recipe { sources: copy sources, sum, is_first_hand: false }.make(layout, all))
  }

  sole
}

fn with_recipe(take masks: Blocks, take recipe: Recipe?) -> PartSet {
  known = recipe else return PartSet { masks }
  if known.is_slower_than(masks) { return PartSet { masks } }
  PartSet { masks, recipe: Frozen.of(known) }
}

// Each term is a count of some of the sources, so many terms can be more work than the masks are.
fn Recipe.is_slower_than(self, masks: Blocks) -> Bool {
  @sum.terms.size > few_terms
    and not masks.has_unlisted()
    and work_per_mask * masks.stored_size() < @sum.terms.size * @source_size()
}

fn is_large(masks: Blocks, source_size: Size) -> Bool {
  masks.has_unlisted() or masks.stored_size() > masks_per_source_mask * source_size + masks_besides
}

// The number of masks that the set began as.
fn PartSet.source_size(self) -> Size { @recipe?.source_size() else @masks.stored_size() }

fn Recipe.source_size(self) -> Size { @sources.sum(source => source.stored_size()) }

fn outside_recipe(kept: PartSet, removed: PartSet) -> Recipe? {
  combined(kept, removed, (a, b) => a.without(b))
}

fn common_recipe(first: PartSet, second: PartSet) -> Recipe? {
  // Counting only looks inside the first of the two sums.
  is_smaller = first.source_size() <= second.source_size()
  combined(first, second, (a, b) => if is_smaller { a.both(b) } else { b.both(a) })
}

fn combined(a: PartSet, b: PartSet, combine: fn(Sum, Sum) -> Sum?) -> Recipe? {
  var sources = List<Frozen<Blocks>>()
  first = try a.sum_among(edit sources)
  sum = try combine(first, try b.sum_among(edit sources))
  Recipe { sources, sum, is_first_hand: not (a.has_recipe() or b.has_recipe()) }
}

// The sets that have no recipe make one source between them, which saves terms.
fn union_recipe(all: [PartSet]) -> Recipe? {
  var sources = List<Frozen<Blocks>>(), sum = Sum.nothing()
  plain = Blocks.joined(all.filter(set => not set.has_recipe()).map(set => set.masks))
  if not plain.blocks.is_empty() { sum = try PartSet(plain).sum_among(edit sources) }
  for set in all {
    if set.has_recipe() { sum = try sum.either(try set.sum_among(edit sources)) }
  }

  Recipe { sources, sum, is_first_hand: false }
}

// The set as a sum over these sources, which gain any that it needs. Returns none if each term
// would have to list it again.
fn PartSet.sum_among(self, edit sources: List<Frozen<Blocks>>) -> Sum? {
  if @recipe is some(recipe) {
    return recipe.sum.renumbered(numbers_of(recipe.sources, edit sources))
  }

  if @masks.has_unlisted() { return none }
  Sum.of(numbers_of([Frozen.of(@masks)], edit sources)[0], [])
}

// A source that two sets use gets one number, so that its terms can cancel. One set can have
// thousands, so they aren't compared with each other, and are expected to be in the order they
// were.
fn numbers_of(own: [Frozen<Blocks>], edit sources: List<Frozen<Blocks>>) -> List<Int> {
  known = sources.size
  var numbers = List<Int>(), likely = 0
  for source in own {
    number = position_of(source.value, sources[..known], likely) else sources.size
    if number == sources.size { sources.push(source) }
    numbers.push(number)
    likely = number + 1
  }

  numbers
}

fn position_of(source: Blocks, sources: [Frozen<Blocks>], likely: Int) -> Int? {
  if likely < sources.size and sources[likely].blocks == source.blocks { return likely }
  sources.find_where(known => known.blocks == source.blocks)
}

// The total fits, but a sum on the way to it may not, so this wraps.
fn Recipe.count(self, layout: Layout) -> i128 {
  var parts: i128 = 0
  for term in @sum.terms {
    in_term = sets.count_outside(layout, @sources[term.kept].value, @in_any(term.removed))
    parts = parts +% i128(term.times) *% in_term
  }

  if not (0 <= parts <= layout.parts) { panic("a count is between none and all of the parts") }
  parts
}

// Makes the set's masks from the sources, or returns none if that could be slower than listing the
// given sets, which are the ones that it combines.
fn Recipe.make(self, layout: Layout, given: [PartSet]) -> PartSet? {
  cases = try @sum.cases()
  var made = List<Blocks>()
  for case in cases { made.push(try @masks_of(layout, case, given)) }

  masks = if made is [only] { only } else { Blocks { ..Blocks.joined(made), is_separate: true } }
  if not is_large(masks, @source_size()) { return PartSet { masks } }
  with_recipe(masks, Recipe { ..self, is_first_hand: cases.all(case => case.having.size == 1) })
}

fn Recipe.masks_of(self, layout: Layout, case: Case, given: [PartSet]) -> Blocks? {
  (kept, removed) = (try @in_all(layout, case.having), @in_any(case.lacking))
  if not is_large(kept, @source_size()) { return sets.subtract(layout, kept, removed) }
  if given.all(set => set.masks.has_at_most(layout, kept.stored_size())) { return none }

  // Listing even a few masks for each of so many would be slow.
  sets.subtract(layout, kept, removed, per_kept: 0)
}

fn Recipe.in_any(self, numbers: [Int]) -> Blocks {
  Blocks.joined(numbers.map(at => @sources[at].value))
}

// Each intersection can multiply the masks, so this gives up if one before the last is large.
fn Recipe.in_all(self, layout: Layout, numbers: [Int]) -> Blocks? {
  smallest_first = numbers.sorted_by(at => @sources[at].stored_size())
  var common = copy @sources[smallest_first[0]].value
  for at in smallest_first[1..] {
    if is_large(common, @source_size()) { return none }
    common = sets.intersect(layout, common, @sources[at].value)
  }

  common
}
