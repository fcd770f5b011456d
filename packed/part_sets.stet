// The calls on a PartSet, which is a range's masks, and for a large result, a recipe that says what
// it was made from. Each call works from whichever of the two is quicker.
//
// set_states.stet has the type and its states, and recipes.stet builds the recipes.

part set_states

import parallel
import ./blocks { Block, Blocks }
import ./layout { Layout }
import ./merging
import ./mixing { Ingredient, Mixer }
import ./recipes { Recipe, SoleSources }
import ./sections { Survey }
import ./sets

// An intersection's pairs are quick to list, and often far quicker to count than a formula. So they
// can take this many words more than twice the masks that it was given, but no more than the second
// number beyond twice its origin.
const paired_words_per_call = 1 << 20
const paired_words_in_all = 1 << 22

// Finding sole sources from recipes compares each pair of sets, which is slow for more than this.
const most_sets_to_compare = 64

// Where more sets than this have the average part, so few parts have a sole source that listing
// even the first ones of each shard is slow.
const most_layers_to_list = 8

// The part is a mask with one option in each field.
pub fn PartSet.has(self, layout: Layout, part: [u64]) -> Bool {
  // Each selected block of a union would search the same sources again.
  if @recipe() is some(recipe) and @masks.blocks.any(block => block is :selected(_)) {
    return recipe.parts.has(layout, part)
  }

  @masks.has(layout, part)
}

pub fn PartSet.count(self, layout: Layout) -> i128 {
  if @recipe_to_read() is some(recipe) and not (recipe.is_first_hand and @masks.are_apart()) {
    return recipe.count(layout)
  }

  sets.count(layout, @masks)
}

// The number of parts that the other lacks.
pub fn PartSet.count_outside(self, layout: Layout, other: PartSet) -> i128 {
  if @recipe_to_read() is not none or other.recipe_to_read() is not none {
    return recipes.subtraction(layout, self, other).count(layout)
  }

  sets.count_outside(layout, @masks, other.masks)
}

// Prepares the set to be read in order. A large result is read from what it was made from.
pub fn PartSet.survey(self, layout: Layout) -> Survey {
  if @recipe_to_read() is some(recipe) {
    sum = if recipe.is_first_hand { recipe.sum } else { recipe.sum_to_count() }
    return Survey(layout, recipe.parts, sum)
  }

  var mixer = Mixer()
  Ingredient { wire, sum } = if @masks.sides() is some((a, b)) {
    (first, second) = (mixer.add_masks(a), mixer.add_masks(b))
    mixer.both(first, second)
  } else {
    mixer.add_masks(@masks)
  }

  Survey(layout, mixer.into_selection(wire), sum)
}

pub fn PartSet.intersect(self, layout: Layout, other: PartSet) -> PartSet {
  origin = @origin + other.origin
  masks = @pairs(layout, other)
    else return PartSet.of_recipe(layout, recipes.intersection(layout, self, other), origin)
  PartSet.of_result(masks, origin, @source_size() + other.source_size(), () => {
    Frozen.of(recipes.intersection(layout, self, other))
  })
}

// Each intersection can multiply the masks, so this gives up if there would be too many.
fn PartSet.pairs(self, layout: Layout, other: PartSet) -> Blocks? {
  if @needs_recipe() or other.needs_recipe() { return none }

  limit = min(
    2 * (@masks.stored_size() + other.masks.stored_size()) + paired_words_per_call / layout.width(),
    2 * (@origin + other.origin) + paired_words_in_all / layout.width(),
  )
  sets.intersect(layout, @masks, other.masks, limit)
}

pub fn PartSet.subtract(self, layout: Layout, other: PartSet) -> PartSet {
  if @needs_recipe() or other.needs_recipe() or @has_piled_up() {
    return PartSet.of_recipe(layout, recipes.subtraction(layout, self, other), @origin)
  }

  masks = sets.subtract(layout, @masks, other.masks)
  PartSet.of_result(masks, @origin_once_separated(), @source_size() + other.source_size(), () => {
    Frozen.of(recipes.subtraction(layout, self, other))
  })
}

pub fn PartSet.merged(self, layout: Layout) -> PartSet {
  @with_merged(merging.merge(layout, @masks))
}

// The union of the items' sets. They're read where they are, since copying thousands of plain ones
// would take longer than joining them.
pub inline fn union<T>(items: [T], set_of: fn(T) -> read PartSet) -> PartSet {
  var blocks = List<Block>()
  blocks.reserve_exact(items.sum(item => set_of(item).masks.blocks.size))
  for item in items {
    for block in set_of(item).masks.blocks { blocks.push(block) }
  }

  (masks, origin) = (Blocks { blocks, is_separate: false }, items.sum(item => set_of(item).origin))
  if not items.any(item => set_of(item).has_recipe()) { return PartSet.plain(masks, origin) }
  PartSet.of_union(masks, origin, Frozen.of(recipes.union(items.map(item => set_of(item)))))
}

// For each set, its parts that are in none of the others.
pub fn exclusive(layout: Layout, all: [PartSet]) -> List<PartSet> {
  if all.size <= most_sets_to_compare and is_slow_to_list(layout, all) {
    return exclusive_by_recipes(layout, all)
  }

  given = all.map(set => set.masks.expanded(layout))
  results = sets.exclusive(layout, given)
  size = given.sum(masks => masks.stored_size())
  (mixed, sole) = mixing.exclusive_of(given)
  List.filled_by(all.size, owner => {
    PartSet.of_result(results[owner], all[owner].origin_once_separated(), size, () => {
      Frozen.of(recipes.first_hand_sole_source(mixed, sole, owner))
    })
  })
}

fn is_slow_to_list(layout: Layout, all: [PartSet]) -> Bool {
  if all.any(set => set.has_recipe()) { return true }
  all.size > most_layers_to_list
    and sets.layers(layout, Blocks.joined(all.map(set => set.masks))) > F64(most_layers_to_list)
}

fn exclusive_by_recipes(layout: Layout, all: [PartSet]) -> List<PartSet> {
  sole = SoleSources(all)
  parallel.filled_by(all.size, owner => {
    PartSet.of_recipe(layout, sole.recipe(owner), all[owner].origin, results: all.size)
  })
}
