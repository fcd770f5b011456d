import random
import ./cover { Cover }
import ./formulas { Circuit }
import ./selection { Selection }
import ./terms { Sum }

fn union_of(all: [PartSet]) -> PartSet { union(all, set => set) }

// A result of a long loop has a source for each turn. This would run past the limit on a test's
// steps, or out of memory, if a call's work grew with the square of their number.
test "each call is quick on a result that has a great many sources" {
  layout = Layout.of(List.filled(16, 2)) else panic("too many parts")
  turns = 50_000

  // After the whole catalog, each source is the part whose options are the bits of its number.
  sources = List.filled_by(turns + 2, number => {
    var mask = [u64(0)], masks = Cover(1, is_separate: true)
    for at, field in layout.fields { field.add(edit mask, (number >> at) & 1) }
    if number == 0 { masks.push(layout.everything) } else { masks.push(mask) }
    Frozen.of(Blocks.of(masks))
  })

  var circuit = Circuit()
  var output = circuit.source(0)
  for number in 1..=turns {
    removed = circuit.source(number)
    output = circuit.both(output, -removed)
  }

  parts = Selection { sources: sources[..turns + 1], formula: circuit.into_formula(output) }
  sum = Sum.of(0, List.filled_by(turns, at => at + 1))
  recipe = Recipe(parts, sum, 0, is_first_hand: true)
  taken = Blocks.joined(sources[1..turns + 1].map(source => source.value))
  masks = sets.subtract(layout, sources[0].value, taken)
  (left, part) = (PartSet.using(masks, 1, Frozen.of(recipe)), PartSet(sources[turns + 1].value))

  size = layout.parts - turns
  expect left.count_outside(layout, part) == size - 1
  expect part.count_outside(layout, left) == 0
  expect left.count_outside(layout, left) == 0
  expect union_of([part, left]).count(layout) == size
  expect PartSet.of_recipe(layout, recipes.subtraction(layout, left, part), 1).count(layout)
    == size - 1
  expect PartSet.of_recipe(layout, recipes.intersection(layout, part, left), 1).count(layout) == 1
}

// Lines that each have a random half of every field's options.
fn any_lines(layout: Layout, count: Size, edit rng: random.Rng) -> PartSet {
  var masks = Cover(layout.width(), is_separate: false)
  for _ in 0..count {
    var mask = copy layout.everything
    for field in layout.fields {
      options = rng.sample(List.filled_by(field.size, option => option), field.size / 2)
      field.keep(edit mask, :listed(options))
    }

    masks.push(mask)
  }

  PartSet(Blocks.of(masks))
}

// How many parts a count has to look at, with a part once for each mask and term that has it.
fn PartSet.parts_looked_at(self, layout: Layout) -> i128 {
  recipe = @recipe() else return parts_with_repeats(layout, @masks)
  sum = recipe.sum else panic("there are few enough terms")
  sum.terms.sum(term => parts_with_repeats(layout, recipe.parts.sources[term.kept].value))
}

fn parts_with_repeats(layout: Layout, masks: Blocks) -> i128 {
  var parts: i128 = 0
  masks.listing(layout).each(mask => parts += layout.count(mask))
  parts
}

test "comparing any set with sole sources looks at few more parts than counting both does" {
  layout = Layout.of(List.filled(9, 8)) else panic("too many parts")
  var rng = random.new(1)
  suppliers = List.filled_by(each(3, 6, 11, 24, 40), _ => any_lines(layout, 30, edit rng))
  sole = union_of(exclusive(layout, suppliers))
  other = match each(0..5) {
    0 => union_of(suppliers)
    1 => union_of(suppliers[1..])
    2 => any_lines(layout, 1, edit rng)
    3 => any_lines(layout, 1000, edit rng)
    else => union_of(suppliers).subtract(layout, any_lines(layout, 30, edit rng))
  }

  in_both = other.parts_looked_at(layout) + sole.parts_looked_at(layout)
  for result in [
    other.subtract(layout, sole),
    sole.subtract(layout, other),
    other.intersect(layout, sole),
    sole.intersect(layout, other),
  ] {
    expect result.parts_looked_at(layout) <= 3 * in_both
  }
}
