// A recipe says what a result was made from. This builds one for each call, counts its parts, and
// makes its masks. set_states.stet decides which results keep theirs.
//
// A subtraction can leave millions of masks where it was given thousands. Counting what those share
// with anything else would take seconds or hours, but the same count follows from the ranges that
// it all began with. A further result's masks can be made from those too. Both go by a sum of terms
// while that's small, and otherwise by a formula.

import ./blocks { Blocks }
import ./formulas { Wire, nothing }
import ./layout { Layout }
import ./mixing { Ingredient, Mixer }
import ./part_sets { PartSet }
import ./selection { Selection }
import ./sets
import ./terms { Sum }

// A sum is quicker to count than a formula until its terms start to double with each source. So
// it's used if it has no more terms than this for each source and this many more, or if its terms
// go over no more than this many masks in all.
const terms_per_source = 2
const terms_besides = 32
const few_masks_to_count = 250_000

// Each call goes over its whole sum, and a range that's changed daily gains a term each day. So
// once the calls have gone over this much, a sum of more than this many terms is given up.
const most_work_with_sum = 200_000
const most_terms_after_that = 16

// Such a range's sum can be made again when it's counted, unless it has more sources than this.
// Its size grows with the square of their number.
const most_sources_in_turn = 4096

// One set's sources are clearly broader than another's if they have this many times the parts.
const clearly_broader = 1.5

// Each case keeps its own copy of the masks that it uses. One call can copy this many for each that
// its sources have, and this many more.
const copies_per_source_mask = 2
const copies_besides = 250_000

pub type Recipe {
  pub readonly parts: Selection,
  pub readonly source_size: Size,  // The number of masks in its sources.

  // The same parts of the same sources, unless that would take too many terms.
  pub readonly sum: Sum?,

  // The sizes of the sums and the sources of all the calls that led up to it.
  pub readonly work: Size,

  // Whether the masks came straight from the sources. Then they're as quick to count as the sum.
  pub readonly is_first_hand: Bool,
}

pub fn Recipe.new(
  take parts: Selection,
  take sum: Sum?,
  earlier_work: Size,
  is_first_hand: Bool,
) -> Recipe {
  is_given_up =
    earlier_work > most_work_with_sum and (sum?.terms.size else 0) > most_terms_after_that
  source_size = parts.sources.sum(source => source.stored_size())
  Recipe {
    source_size,
    work: earlier_work + (sum?.size() else 0) + source_size,
    sum: if is_given_up { none } else { sum },
    parts,
    is_first_hand,
  }
}

pub fn subtraction(layout: Layout, kept: PartSet, removed: PartSet) -> Recipe {
  is_inside_removed = is_narrower(layout, removed, kept)
  combined(kept, removed, (edit mixer, a, b) => mixer.without(a, b, is_inside_removed))
}

pub fn intersection(layout: Layout, first: PartSet, second: PartSet) -> Recipe {
  // Counting only looks inside the first of the two sums.
  is_inside_first = is_narrower(layout, first, second)
    or (first.source_size() <= second.source_size() and not is_narrower(layout, second, first))
  combined(first, second, (edit mixer, a, b) => {
    if is_inside_first { mixer.both(a, b) } else { mixer.both(b, a) }
  })
}

// The sets that have no recipe make one source between them, which saves terms.
pub fn union(all: [PartSet]) -> Recipe {
  var mixer = Mixer(), whole = Ingredient { wire: nothing, sum: Sum.nothing() }
  plain = Blocks.joined(all.filter(set => not set.has_recipe()).map(set => set.masks))
  if not plain.blocks.is_empty() { whole = mixer.add_masks(plain) }
  for set in all {
    if not set.has_recipe() { continue }
    next = mix_in(edit mixer, set)
    whole = mixer.either(whole, next)
  }

  Recipe(mixer.into_selection(whole.wire), whole.sum, most_work(all), is_first_hand: false)
}

// For each of several sets, its parts that are in none of the others. They share their sources.
pub type SoleSources { mixed: Selection, sole: List<Ingredient>, earlier_work: Size }

pub fn SoleSources.new(all: [PartSet]) -> SoleSources {
  var mixer = Mixer()
  given = all.map(set => mix_in(edit mixer, set))
  sole = mixer.exclusive(given)
  SoleSources { mixed: mixer.into_selection(nothing), sole, earlier_work: most_work(all) }
}

pub fn SoleSources.recipe(self, owner: Int) -> Recipe {
  Recipe(
    @mixed.with_output(@sole[owner].wire),
    @sole[owner].sum,
    @earlier_work,
    is_first_hand: false,
  )
}

// The same where each set is one source, as mixing.exclusive_of gives them. There can be thousands,
// so the sum is written out, and not worked out a set at a time.
pub fn first_hand_sole_source(mixed: Selection, sole: [Wire], owner: Int) -> Recipe {
  sum = Sum.of(owner, List.filled_by(sole.size - 1, at => at + Int(at >= owner)))
  Recipe(mixed.with_output(sole[owner]), sum, 0, is_first_hand: true)
}

fn combined(
  a: PartSet,
  b: PartSet,
  combine: fn(edit Mixer, Ingredient, Ingredient) -> Ingredient,
) -> Recipe {
  var mixer = Mixer()
  (first, second) = (mix_in(edit mixer, a), mix_in(edit mixer, b))
  Ingredient { wire, sum } = combine(edit mixer, first, second)
  is_first_hand = not (a.has_recipe() or b.has_recipe())
  Recipe(mixer.into_selection(wire), sum, max(work_of(a), work_of(b)), is_first_hand)
}

fn mix_in(edit mixer: Mixer, set: PartSet) -> Ingredient {
  recipe = set.recipe() else return mixer.add_masks(copy set.masks)
  mixer.add(recipe.parts, recipe.sum)
}

fn work_of(set: PartSet) -> Size { set.recipe()?.work else 0 }

fn most_work(all: [PartSet]) -> Size { all.map(set => work_of(set)).max() else 0 }

// What two sets share is counted inside one's sources, once for each of the other's terms. So a
// union of all the suppliers mustn't be that one, if the other's terms only have a supplier each.
fn is_narrower(layout: Layout, set: PartSet, other: PartSet) -> Bool {
  set.has_recipe()
    and breadth(layout, set) is some(ours)
    and breadth(layout, other) is some(theirs)
    and ours * clearly_broader < theirs
}

// The average breadth of the sources that the set's terms keep, or none if it has no terms.
fn breadth(layout: Layout, set: PartSet) -> F64? {
  recipe = set.recipe() else return sets.breadth(layout, set.masks)
  kept = Set.of((try recipe.sum).terms.map(term => term.kept)).keys()
  if kept.is_empty() { return none }
  kept.sum(at => sets.breadth(layout, recipe.parts.sources[at].value)) / F64(kept.size)
}

pub fn Recipe.count(self, layout: Layout) -> i128 {
  sum = @sum_to_count() else return @parts.count(layout)
  sets.count_terms(layout, @parts.sources, sum.terms)
}

// Its sum, if that's quicker to count than its formula.
pub fn Recipe.quick_sum(self) -> read Sum? {
  sum = try @sum
  is_quick = sum.terms.size <= terms_per_source * @parts.sources.size + terms_besides
    or sum.terms.size * @source_size <= few_masks_to_count
  if is_quick { sum } else { none }
}

pub fn Recipe.sum_to_count(self) -> Sum? {
  if @quick_sum() is some(sum) { return sum }
  turns = try @parts.formula.turns()
  if turns.size <= most_sources_in_turn { Sum.of_turns(turns) } else { none }
}

// Makes its masks from its sources, as one of so many results of a call, and notes whether they're
// first hand. No intersection on the way lists more than the most pairs.
pub fn Recipe.make_masks(edit self, layout: Layout, results: Size, most_pairs: Size) -> Blocks {
  room = (copies_per_source_mask * @source_size + copies_besides) / results
  (masks, is_first_hand) =
    @masks_by_cases(layout, room, most_pairs) else (Blocks.of_selection(@parts), false)
  @is_first_hand = is_first_hand
  masks
}

// Also returns whether the masks are first hand. Returns none if the cases could be slow to make,
// or would copy more masks than there's room for.
fn Recipe.masks_by_cases(self, layout: Layout, room: Size, most_pairs: Size) -> (Blocks, Bool)? {
  cases = try @sum?.cases()
  var kept = List<Blocks>(), copies = cases.sum(case => @size_of(case.lacking))
  for case in cases {
    common = try @in_all(layout, case.having, most_pairs)
    copies += common.stored_size()
    if copies > room { return none }
    kept.push(common)
  }

  made = List.filled_by(cases.size, at => {
    sets.subtract(layout, kept[at], @in_any(cases[at].lacking))
  })

  masks = if made is [only] { only } else { Blocks { ..Blocks.joined(made), is_separate: true } }
  (masks, cases.all(case => case.having.size == 1))
}

fn Recipe.size_of(self, numbers: [Int]) -> Size {
  numbers.sum(at => @parts.sources[at].stored_size())
}

fn Recipe.in_any(self, numbers: [Int]) -> Blocks {
  Blocks.joined(numbers.map(at => @parts.sources[at].value))
}

// Each intersection can multiply the masks, so this gives up if one has more than the most pairs.
fn Recipe.in_all(self, layout: Layout, numbers: [Int], most_pairs: Size) -> Blocks? {
  smallest_first = numbers.sorted_by(at => @parts.sources[at].stored_size())
  var common = copy @parts.sources[smallest_first[0]].value
  for at in smallest_first[1..] {
    common = try sets.intersect(layout, common, @parts.sources[at].value, most_pairs)
  }

  common
}
