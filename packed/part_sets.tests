import ./cover { Cover }
import ./formulas { Circuit }

// A result of a long loop has a source for each turn. This would run past the limit on a test's
// steps, or out of memory, if a call's work grew with the square of their number.
test "each call is quick on a result that has a great many sources" {
  layout = Layout.of(List.filled(16, 2)) else panic("too many parts")
  turns = 50_000

  // After the whole catalog, each source is the part whose options are the bits of its number.
  sources = List.filled_by(turns + 2, number => {
    var mask = [u64(0)], masks = Cover(1, is_separate: true)
    for at, field in layout.fields { field.add(edit mask, (number >> at) & 1) }
    if number == 0 { masks.push(layout.everything) } else { masks.push(mask) }
    Frozen.of(Blocks.of(masks))
  })

  var circuit = Circuit()
  var output = circuit.source(0)
  for number in 1..=turns {
    removed = circuit.source(number)
    output = circuit.both(output, -removed)
  }

  parts = Selection { sources: sources[..turns + 1], formula: circuit.into_formula(output) }
  sum = Sum.of(0, List.filled_by(turns, at => at + 1))
  recipe = Recipe { parts, sum, is_first_hand: true }
  masks = sets.subtract(layout, sources[0].value, recipe.in_any(sum.terms[0].removed))
  (left, part) = (recipe.into_set(masks, 1), PartSet(sources[turns + 1].value))

  size = layout.parts - turns
  expect left.count_outside(layout, part) == size - 1
  expect part.count_outside(layout, left) == 0
  expect left.count_outside(layout, left) == 0
  expect union([part, left]).count(layout) == size
  expect outside_recipe(left, part).make(layout, 1).count(layout) == size - 1
  expect common_recipe(part, left).make(layout, 1).count(layout) == 1
}
