// Compares what random formulas select with a painting.
import random
import ../packed/blocks { Blocks }
import ../packed/formulas { Circuit }
import ../packed/gathering { Conversion }
import ../packed/selection { Selection }
import ./painting { Grid, Scale, any_shape, paint }

test "a selection has each part that its formula does once, and no other" (seed: u64) {
  var rng = random.new(seed)
  scale = Scale.all[Int(seed % u64(Scale.all.size))]
  grid = Grid(scale.most_in_class, scale.other_sizes, edit rng)
  (layout, weights) = (grid.layout, grid.weights())
  (chosen, cells) = any_selection(grid, edit rng)

  masks = chosen.first_masks(layout, Int.max_value())
  shapes = List.filled_by(masks.size, at => grid.shape_of(masks.mask(at)))
  expect paint(shapes) == cells.map(has => Int(has))
  expect chosen.mask_count(layout) == masks.size
  expect chosen.count(layout)
    == List.filled_by(cells.size, at => weights[at] * Int(cells[at])).sum()

  limit = rng.between(0, masks.size)
  expect chosen.first_masks(layout, limit).words == masks.words[..limit * masks.width]

  for _ in 0..20 {
    part = layout.fields.map(field => rng.below(field.size))
    var mask = List.filled(layout.width(), u64(0))
    for at, field in layout.fields { field.add(edit mask, part[at]) }
    expect chosen.has(layout, mask) == cells[grid.cell_of(part)]
  }
}

// Returns a selection, and which cells it should have.
fn any_selection(grid: Grid, edit rng: random.Rng) -> (Selection, List<Bool>) {
  var circuit = Circuit(), sources = List<Frozen<Blocks>>(), sets = List<(Int, List<Bool>)>()
  for number in 0..rng.between(1, 6) {
    (count, fewest, most) = [(3, 3, 4), (40, 2, 3), (600, 1, 1)][rng.below(3)]
    shapes = List.filled_by(rng.between(0, count), _ => any_shape(fewest, fewest, most, edit rng))
    masks = Conversion(grid.packing, grid.layout)
      .gather(shapes.size, (at, edit words) => grid.fill(shapes[at], edit words))
    sources.push(Frozen.of(masks))
    sets.push((circuit.source(number), paint(shapes).map(coats => coats > 0)))
  }

  // Each gate reads the one before, and any other. Either may be turned around, as may its answer.
  for _ in 0..rng.below(10) {
    ((a, in_a), (b, in_b)) = (sets[sets.size - 1], sets[rng.below(sets.size)])
    (is_a, is_b, is_both) = (rng.chance(0.5), rng.chance(0.5), rng.chance(0.5))
    cells = List.filled_by(in_a.size, at => (in_a[at] == is_a and in_b[at] == is_b) == is_both)
    sets.push((signed(circuit.both(signed(a, is_a), signed(b, is_b)), is_both), cells))
  }

  (output, cells) = sets[sets.size - 1]
  (Selection { sources, formula: circuit.into_formula(output) }, cells)
}

fn signed(wire: Int, is_kept: Bool) -> Int {
  if is_kept { wire } else { -wire }
}
