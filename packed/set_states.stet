// The states that a PartSet can be in, and the choice of one for each call's result.
//
// A result keeps a recipe if it's large or overgrown, and the recipe saves work. If it wouldn't,
// an overgrown result still keeps it as a spare. Only this file makes a PartSet.

part of part_sets

// A result is large if it has unlisted masks, or more than this many for each that it was made
// from, and this many more in all.
const masks_per_source_mask = 2
const masks_besides = 1024

// Masks can also pile up over many calls, none of which adds enough for that. A result is overgrown
// if it has more than this many for each of its origin, and those besides.
const masks_per_origin_mask = 8

// A recipe of more terms than this is only used if it saves work. Counting one of a result's masks
// takes about as long as this many of a term's.
const few_terms = 16
const work_per_mask = 4

pub type PartSet {
  pub readonly masks: Blocks,
  state: State,

  // The number of masks that the caller gave it, through however many calls. Those that were only
  // taken away don't count. It starts again from any result that has fewer, and separating uses it
  // up.
  origin: Size,
} where state is :needed(_) or not masks.has_unlisted()

// What a set's recipe is good for. That never changes which parts the set has.
type State =
  // There's no recipe, so every call works from the masks.
  | plain

  // The masks are quicker to count and read. The recipe is kept in case they grow any further.
  | spare(Frozen<Recipe>)

  // The set is counted and read by its recipe, but further results can be made from its masks.
  | in_use(Frozen<Recipe>)

  // Further results are made from the recipe too. Either the masks are unlisted, or the recipe has
  // no quick sum, as in a union of many large results.
  | needed(Frozen<Recipe>)

// A set of the masks that a caller gave.
pub fn PartSet.new(take masks: Blocks) -> PartSet {
  PartSet { origin: masks.stored_size(), masks, state: :plain }
}

fn PartSet.plain(take masks: Blocks, origin: Size) -> PartSet {
  PartSet { origin: min(origin, masks.stored_size()), masks, state: :plain }
}

// The result of an intersection, a subtraction or a search for sole sources, whose sources have so
// many masks. Most results need no recipe, so it's only built if this one may.
inline fn PartSet.of_result(
  take masks: Blocks,
  origin: Size,
  source_size: Size,
  build: fn() -> Frozen<Recipe>,
) -> PartSet {
  if not merits_recipe(masks, source_size, origin) { return PartSet.plain(masks, origin) }
  weighed(masks, origin, build())
}

// Such a result whose masks are made from its recipe, as one of so many results of a call.
fn PartSet.of_recipe(
  layout: Layout,
  take recipe: Recipe,
  origin: Size,
  results: Size = 1,
) -> PartSet {
  source_size = recipe.source_size
  masks = recipe.make_masks(layout, results, most_pairs: most_unless_large(source_size))
  built = Frozen.of(recipe)
  PartSet.of_result(masks, origin, source_size, () => built)
}

// The union of some sets, of which at least one has a recipe. Large results' masks overlap in far
// more ways than their sources' do, so a large union uses its recipe however slow that is.
fn PartSet.of_union(take masks: Blocks, origin: Size, take recipe: Frozen<Recipe>) -> PartSet {
  if not is_large(masks, recipe.source_size) { return weighed(masks, origin, recipe) }
  PartSet.using(masks, origin, recipe)
}

// The same set once its masks are merged, which lists them all. It never gains a recipe.
fn PartSet.with_merged(self, take masks: Blocks) -> PartSet {
  if not merits_recipe(masks, @source_size(), @origin) { return PartSet.plain(masks, @origin) }

  state = if @state is :needed(recipe) { State.using(recipe, masks) } else { @state }
  PartSet { masks, state, origin: @origin }
}

// Chooses by whether the recipe or the masks would be quicker to count.
fn weighed(take masks: Blocks, origin: Size, take recipe: Frozen<Recipe>) -> PartSet {
  if not is_slower_than_masks(recipe.value, masks) { return PartSet.using(masks, origin, recipe) }
  if not is_overgrown(masks, origin) { return PartSet.plain(masks, origin) }
  PartSet { masks, origin: min(origin, recipe.source_size), state: :spare(recipe) }
}

// A source that's used twice is only kept once, so it only counts once toward the origin.
fn PartSet.using(take masks: Blocks, origin: Size, take recipe: Frozen<Recipe>) -> PartSet {
  PartSet { origin: min(origin, recipe.source_size), state: State.using(recipe, masks), masks }
}

fn State.using(take recipe: Frozen<Recipe>, masks: Blocks) -> State {
  is_needed = masks.has_unlisted() or recipe.quick_sum() is none
  if is_needed { :needed(recipe) } else { :in_use(recipe) }
}

fn merits_recipe(masks: Blocks, source_size: Size, origin: Size) -> Bool {
  is_large(masks, source_size) or is_overgrown(masks, origin)
}

fn is_large(masks: Blocks, source_size: Size) -> Bool {
  masks.has_unlisted() or masks.stored_size() > most_unless_large(source_size)
}

fn most_unless_large(source_size: Size) -> Size {
  masks_per_source_mask * source_size + masks_besides
}

fn is_overgrown(masks: Blocks, origin: Size) -> Bool {
  masks.stored_size() > masks_per_origin_mask * origin + masks_besides
}

// Each term is a count of some of the sources, so many terms can be more work than the masks are.
fn is_slower_than_masks(recipe: Recipe, masks: Blocks) -> Bool {
  if masks.has_unlisted() { return false }
  terms = (recipe.quick_sum() else return true).terms.size
  terms > few_terms and work_per_mask * masks.stored_size() < terms * recipe.source_size
}

pub fn PartSet.recipe(self) -> read Recipe? {
  match @state {
    :plain => none
    :spare(recipe) | :in_use(recipe) | :needed(recipe) => recipe.value
  }
}

pub fn PartSet.has_recipe(self) -> Bool { @state is not :plain }

// The recipe, if it's what the set is counted and read by.
fn PartSet.recipe_to_read(self) -> read Recipe? {
  match @state {
    :plain | :spare(_) => none
    :in_use(recipe) | :needed(recipe) => recipe.value
  }
}

fn PartSet.needs_recipe(self) -> Bool { @state is :needed(_) }

// Whether it's overgrown after several calls. Cutting those masks again would only add to them, so
// a subtraction from it goes by its recipe, even a spare one.
fn PartSet.has_piled_up(self) -> Bool {
  @recipe() is some(recipe) and not recipe.is_first_hand and is_overgrown(@masks, @origin)
}

// Separating masks compares them all, which is slow to do day after day even if they don't grow. So
// it uses up half of the origin, and a long list that keeps changing is soon overgrown.
fn PartSet.origin_once_separated(self) -> Size {
  if @masks.is_separate { @origin } else { @origin / 2 }
}

// The number of masks that a further recipe would start from.
pub fn PartSet.source_size(self) -> Size { @recipe()?.source_size else @masks.stored_size() }
