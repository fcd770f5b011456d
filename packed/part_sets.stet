// A range's masks, and for a large result, a recipe that says what it was made from.
//
// A subtraction can leave millions of masks where it was given thousands. Counting what those share
// with anything else would take seconds or hours, but the same count follows from the ranges that
// it all began with. A further result's masks can be made from those too. Both go by a sum of terms
// while that's small, and otherwise by a formula. A recipe never changes which parts a set has.

part set_states

import parallel
import ./blocks { Blocks }
import ./formulas { nothing }
import ./layout { Layout }
import ./merging
import ./mixing { Ingredient, Mixer }
import ./sections { Survey }
import ./selection { Selection }
import ./sets
import ./terms { Case, Sum }

// An intersection's pairs are quick to list, and often far quicker to count than a formula. So they
// can take this many words more than twice the masks that it was given, but no more than the second
// number beyond twice its origin.
const paired_words_per_call = 1 << 20
const paired_words_in_all = 1 << 22

// A sum is quicker to count than a formula until its terms start to double with each source. So
// it's used if it has no more terms than this for each source and this many more, or if its terms
// go over no more than this many masks in all.
const terms_per_source = 2
const terms_besides = 32
const few_masks_to_count = 250_000

// Each call goes over its whole sum, and a range that's changed daily gains a term each day. So
// once the calls have gone over this much, a sum of more than this many terms is given up.
const most_work_with_sum = 200_000
const most_terms_after_that = 16

// Such a range's sum can be made again when it's counted, unless it has more sources than this.
// Its size grows with the square of their number.
const most_sources_in_turn = 4096

// One set's sources are clearly broader than another's if they have this many times the parts.
const clearly_broader = 1.5

// Each case keeps its own copy of the masks that it uses. One call can copy this many for each that
// its sources have, and this many more.
const copies_per_source_mask = 2
const copies_besides = 250_000

// Finding sole sources from recipes compares each pair of sets, which is slow for more than this.
const most_sets_to_compare = 64

// Where more sets than this have the average part, so few parts have a sole source that listing
// even the first ones of each shard is slow.
const most_layers_to_list = 8

data Recipe {
  parts: Selection,
  source_size: Size,  // The number of masks in its sources.

  // The same parts of the same sources, unless that would take too many terms.
  sum: Sum?,

  // The sizes of the sums and the sources of all the calls that led up to it.
  work: Size,

  // Whether the masks came straight from the sources. Then they're as quick to count as the sum.
  is_first_hand: Bool,
}

// The part is a mask with one option in each field.
pub fn PartSet.has(self, layout: Layout, part: [u64]) -> Bool {
  // Each selected block of a union would search the same sources again.
  if @recipe() is some(recipe) and @masks.blocks.any(block => block is :selected(_)) {
    return recipe.parts.has(layout, part)
  }

  @masks.has(layout, part)
}

pub fn PartSet.count(self, layout: Layout) -> i128 {
  if @recipe_to_read() is some(recipe) and not (recipe.is_first_hand and @masks.are_apart()) {
    return recipe.count(layout)
  }

  sets.count(layout, @masks)
}

// The number of parts that the other lacks.
pub fn PartSet.count_outside(self, layout: Layout, other: PartSet) -> i128 {
  if @recipe_to_read() is not none or other.recipe_to_read() is not none {
    return outside_recipe(layout, self, other).count(layout)
  }

  sets.count_outside(layout, @masks, other.masks)
}

// Prepares the set to be read in order. A large result is read from what it was made from.
pub fn PartSet.survey(self, layout: Layout) -> Survey {
  if @recipe_to_read() is some(recipe) {
    sum = if recipe.is_first_hand { recipe.sum } else { recipe.sum_to_count() }
    return Survey(layout, recipe.parts, sum)
  }

  var mixer = Mixer()
  Ingredient { wire, sum } = if @masks.sides() is some((a, b)) {
    (first, second) = (mixer.add_masks(a), mixer.add_masks(b))
    mixer.both(first, second)
  } else {
    mixer.add_masks(@masks)
  }

  Survey(layout, mixer.into_selection(wire), sum)
}

pub fn PartSet.intersect(self, layout: Layout, other: PartSet) -> PartSet {
  origin = @origin + other.origin
  masks = @pairs(layout, other) else return common_recipe(layout, self, other).make(layout, origin)
  PartSet.of_result(masks, origin, @source_size() + other.source_size(), () => {
    Frozen.of(common_recipe(layout, self, other))
  })
}

// Each intersection can multiply the masks, so this gives up if there would be too many.
fn PartSet.pairs(self, layout: Layout, other: PartSet) -> Blocks? {
  if @needs_recipe() or other.needs_recipe() { return none }

  limit = min(
    2 * (@masks.stored_size() + other.masks.stored_size()) + paired_words_per_call / layout.width(),
    2 * (@origin + other.origin) + paired_words_in_all / layout.width(),
  )
  sets.intersect(layout, @masks, other.masks, limit)
}

pub fn PartSet.subtract(self, layout: Layout, other: PartSet) -> PartSet {
  if @needs_recipe() or other.needs_recipe() or @has_piled_up() {
    return outside_recipe(layout, self, other).make(layout, @origin)
  }

  masks = sets.subtract(layout, @masks, other.masks)
  PartSet.of_result(masks, @origin_once_separated(), @source_size() + other.source_size(), () => {
    Frozen.of(outside_recipe(layout, self, other))
  })
}

pub fn PartSet.merged(self, layout: Layout) -> PartSet {
  @with_merged(merging.merge(layout, @masks))
}

pub fn union(all: [PartSet]) -> PartSet {
  (masks, origin) = (Blocks.joined(all.map(set => set.masks)), all.sum(set => set.origin))
  if not all.any(set => set.has_recipe()) { return PartSet.plain(masks, origin) }
  PartSet.of_union(masks, origin, Frozen.of(union_recipe(all)))
}

// For each set, its parts that are in none of the others.
pub fn exclusive(layout: Layout, all: [PartSet]) -> List<PartSet> {
  if all.size <= most_sets_to_compare and is_slow_to_list(layout, all) {
    return exclusive_by_recipes(layout, all)
  }

  given = all.map(set => set.masks.listed(layout))
  results = sets.exclusive(layout, given)
  size = given.sum(masks => masks.stored_size())
  (mixed, sole) = mixing.exclusive_of(given)
  List.filled_by(all.size, owner => {
    PartSet.of_result(results[owner], all[owner].origin_once_separated(), size, () => {
      sum = Sum.of(owner, List.filled_by(all.size - 1, at => at + Int(at >= owner)))
      Frozen.of(recipe_of(mixed.with_output(sole[owner]), sum, 0, is_first_hand: true))
    })
  })
}

fn is_slow_to_list(layout: Layout, all: [PartSet]) -> Bool {
  if all.any(set => set.has_recipe()) { return true }
  all.size > most_layers_to_list
    and sets.layers(layout, Blocks.joined(all.map(set => set.masks))) > F64(most_layers_to_list)
}

fn exclusive_by_recipes(layout: Layout, all: [PartSet]) -> List<PartSet> {
  var mixer = Mixer()
  given = all.map(set => set.add_to(edit mixer))
  sole = mixer.exclusive(given)
  mixed = mixer.into_selection(nothing)
  parallel.filled_by(all.size, owner => {
    set = sole[owner]
    recipe = recipe_of(mixed.with_output(set.wire), set.sum, most_work(all), is_first_hand: false)
    recipe.make(layout, all[owner].origin, results: all.size)
  })
}

fn outside_recipe(layout: Layout, kept: PartSet, removed: PartSet) -> Recipe {
  is_inside_removed = removed.is_narrower_than(layout, kept)
  combined(kept, removed, (edit mixer, a, b) => mixer.without(a, b, is_inside_removed))
}

fn common_recipe(layout: Layout, first: PartSet, second: PartSet) -> Recipe {
  // Counting only looks inside the first of the two sums.
  is_inside_first = first.is_narrower_than(layout, second)
    or (first.source_size() <= second.source_size() and not second.is_narrower_than(layout, first))
  combined(first, second, (edit mixer, a, b) => {
    if is_inside_first { mixer.both(a, b) } else { mixer.both(b, a) }
  })
}

// What two sets share is counted inside one's sources, once for each of the other's terms. So a
// union of all the suppliers mustn't be that one, if the other's terms only have a supplier each.
fn PartSet.is_narrower_than(self, layout: Layout, other: PartSet) -> Bool {
  @has_recipe()
    and @breadth(layout) is some(ours)
    and other.breadth(layout) is some(theirs)
    and ours * clearly_broader < theirs
}

// The average breadth of the sources that its terms keep, or none if it has no terms.
fn PartSet.breadth(self, layout: Layout) -> F64? {
  recipe = @recipe() else return sets.breadth(layout, @masks)
  kept = Set.of((try recipe.sum).terms.map(term => term.kept)).keys()
  if kept.is_empty() { return none }
  kept.sum(at => sets.breadth(layout, recipe.parts.sources[at].value)) / F64(kept.size)
}

fn combined(
  a: PartSet,
  b: PartSet,
  combine: fn(edit Mixer, Ingredient, Ingredient) -> Ingredient,
) -> Recipe {
  var mixer = Mixer()
  (first, second) = (a.add_to(edit mixer), b.add_to(edit mixer))
  Ingredient { wire, sum } = combine(edit mixer, first, second)
  is_first_hand = not (a.has_recipe() or b.has_recipe())
  recipe_of(mixer.into_selection(wire), sum, max(a.work(), b.work()), is_first_hand)
}

fn recipe_of(
  take parts: Selection,
  take sum: Sum?,
  earlier_work: Size,
  is_first_hand: Bool,
) -> Recipe {
  is_given_up =
    earlier_work > most_work_with_sum and (sum?.terms.size else 0) > most_terms_after_that
  source_size = parts.sources.sum(source => source.stored_size())
  Recipe {
    source_size,
    work: earlier_work + (sum?.size() else 0) + source_size,
    sum: if is_given_up { none } else { sum },
    parts,
    is_first_hand,
  }
}

fn PartSet.work(self) -> Size { @recipe()?.work else 0 }

fn most_work(all: [PartSet]) -> Size { all.map(set => set.work()).max() else 0 }

// The sets that have no recipe make one source between them, which saves terms.
fn union_recipe(all: [PartSet]) -> Recipe {
  var mixer = Mixer(), whole = Ingredient { wire: nothing, sum: Sum.nothing() }
  plain = Blocks.joined(all.filter(set => not set.has_recipe()).map(set => set.masks))
  if not plain.blocks.is_empty() { whole = mixer.add_masks(plain) }
  for set in all {
    if not set.has_recipe() { continue }
    next = set.add_to(edit mixer)
    whole = mixer.either(whole, next)
  }

  recipe_of(mixer.into_selection(whole.wire), whole.sum, most_work(all), is_first_hand: false)
}

fn PartSet.add_to(self, edit mixer: Mixer) -> Ingredient {
  recipe = @recipe() else return mixer.add_masks(copy @masks)
  mixer.add(recipe.parts, recipe.sum)
}

fn Recipe.quick_sum(self) -> read Sum? {
  sum = try @sum
  is_quick = sum.terms.size <= terms_per_source * @parts.sources.size + terms_besides
    or sum.terms.size * @source_size <= few_masks_to_count
  if is_quick { sum } else { none }
}

fn Recipe.count(self, layout: Layout) -> i128 {
  sum = @sum_to_count() else return @parts.count(layout)
  sets.count_terms(layout, @parts.sources, sum.terms)
}

fn Recipe.sum_to_count(self) -> Sum? {
  if @quick_sum() is some(sum) { return sum }
  turns = try @parts.formula.turns()
  if turns.size <= most_sources_in_turn { Sum.of_turns(turns) } else { none }
}

// Makes the set from its sources, as one of so many results of a call.
fn Recipe.make(take self, layout: Layout, origin: Size, results: Size = 1) -> PartSet {
  room = (copies_per_source_mask * @source_size + copies_besides) / results
  (masks, is_first_hand) = @masks_by_cases(layout, room) else (Blocks.of_selection(@parts), false)
  @is_first_hand = is_first_hand
  recipe = Frozen.of(self)
  PartSet.of_result(masks, origin, recipe.source_size, () => recipe)
}

// Also returns whether the masks are first hand. Returns none if the cases could be slow to make,
// or would copy more masks than there's room for.
fn Recipe.masks_by_cases(self, layout: Layout, room: Size) -> (Blocks, Bool)? {
  cases = try @sum?.cases()
  var kept = List<Blocks>(), copies = cases.sum(case => @size_of(case.lacking))
  for case in cases {
    common = try @in_all(layout, case.having)
    copies += common.stored_size()
    if copies > room { return none }
    kept.push(common)
  }

  made = List.filled_by(cases.size, at => {
    sets.subtract(layout, kept[at], @in_any(cases[at].lacking))
  })

  masks = if made is [only] { only } else { Blocks { ..Blocks.joined(made), is_separate: true } }
  (masks, cases.all(case => case.having.size == 1))
}

fn Recipe.size_of(self, numbers: [Int]) -> Size {
  numbers.sum(at => @parts.sources[at].stored_size())
}

fn Recipe.in_any(self, numbers: [Int]) -> Blocks {
  Blocks.joined(numbers.map(at => @parts.sources[at].value))
}

// Each intersection can multiply the masks, so this gives up if one is large.
fn Recipe.in_all(self, layout: Layout, numbers: [Int]) -> Blocks? {
  smallest_first = numbers.sorted_by(at => @parts.sources[at].stored_size())
  var common = copy @parts.sources[smallest_first[0]].value
  limit = most_unless_large(@source_size)
  for at in smallest_first[1..] {
    common = try sets.intersect(layout, common, @parts.sources[at].value, limit)
  }

  common
}
