// Feeds each call's result to later calls, so that every way of holding a range meets every call.
// Each result is compared with a painting, and so is all that its blocks promise.
import random
import ../packed/axes { Axis }
import ../packed/blocks { Block, Blocks }
import ../packed/breakdowns
import ../packed/cover { Cover }
import ../packed/examples
import ../packed/gathering { Conversion }
import ../packed/part_sets { PartSet }
import ../packed/seeking
import ./painting { Grid, Scale, Shape, added_up, any_groups, any_shape, paint }

// A set, and which cells it should have.
data Known { set: PartSet, cells: List<Bool> }

data Chain { grid: Grid, weights: List<i128>, rng: random.Rng, known: List<Known> }

test "a chain of calls keeps every rule and promise" (seed: u64) {
  var chain = Chain.new(seed, Scale.all[Int(seed % u64(Scale.all.size))])
  for _ in 0..8 { chain.step() }
}

test "each result of a chain is read as its painting is" {
  (scale, seed) = (each(Scale.all), each(0..3))
  var chain = Chain.new(u64(seed), scale)
  for _ in 0..8 { chain.step() }
  for known in copy chain.known { chain.check_reading(known) }
}

// Otherwise a change of a limit could leave the test above with nothing but small, listed results.
test "the chains reach every way of holding a range" {
  var known = List<PartSet>()
  for seed in 0..6 {
    var chain = Chain.new(u64(seed), :plain)
    for _ in 0..8 { chain.step() }
    known.extend(chain.known.map(result => result.set))
  }

  blocks = known.flat_map(set => set.masks.blocks)
  expect blocks.any(block => block is :unlisted(_))
  expect blocks.any(block => block is :common(_, _, _))
  expect blocks.any(block => block is :singles(_))
  expect known.any(set => set.masks.split_by is not none and set.masks.blocks.size > 1)
  expect known.any(set => set.has_recipe() and set.masks.is_separate)
  expect known.any(set => set.has_recipe() and not set.masks.are_apart())
}

test "an intersection with too many pairs to list keeps every rule and promise" {
  var chain = Chain.new(1, :wide)
  for _ in 0..2 { chain.add_given(400, kinds: 2, fewest: 3, most: 3) }
  [a, b] = copy chain.known.last_items(2) else panic("both were added")
  both = a.set.intersect(chain.grid.layout, b.set)
  expect both.masks.blocks is [:selected(_)]

  known = Known {
    set: both,
    cells: List.filled_by(a.cells.size, at => a.cells[at] and b.cells[at]),
  }

  chain.add_separate(known.set, known.cells)
  chain.check_reading(known)
}

test "a union of too many results for a sum of terms is still counted exactly" {
  var chain = Chain.new(1, :huge), gaps = List<PartSet>()
  chain.add_given(1, kinds: 4, fewest: 4, most: 4)
  everything = chain.known[chain.known.size - 1]
  var cells = everything.cells.map(_ => false)
  for count in 1..=12 {
    chain.add_given(150, kinds: 1, fewest: 1, most: 2)
    supplier = chain.known[chain.known.size - 1]
    gaps.push(everything.set.subtract(chain.grid.layout, supplier.set))
    cells = List.filled_by(cells.size, at => cells[at] or not supplier.cells[at])

    // Each result doubles the terms, and two of their counts add up to more than an i128 holds.
    any_gap = part_sets.union(gaps, set => set)
    expect any_gap.has_recipe()
    if count is 4 | 12 {
      expect any_gap.count(chain.grid.layout) == chain.count(cells)
      expect any_gap.count_outside(chain.grid.layout, gaps[0])
        == chain.count(cells) - gaps[0].count(chain.grid.layout)
    }
  }
}

test "results of too many cases keep every rule and promise, and so do later ones" {
  scale = each(Scale.all)
  var chain = Chain.new(u64(Int(scale)), scale), suppliers = List<Known>()
  layout = chain.grid.layout
  for _ in 0..10 {
    chain.add_given(1, kinds: 2, fewest: 4, most: 4)
    chain.add_given(200, kinds: 2, fewest: 1, most: 2)
    [listed, withdrawn] = chain.known.last_items(2) else panic("both were added")
    suppliers.push(Known {
      set: listed.set.subtract(layout, withdrawn.set),
      cells: outside(listed, withdrawn),
    })
  }

  size = chain.weights.size
  owners = List.filled_by(size, at => suppliers.count(supplier => supplier.cells[at]))
  sole = part_sets.exclusive(layout, suppliers.map(supplier => supplier.set))
  for owner, supplier in suppliers {
    cells = List.filled_by(size, at => supplier.cells[at] and owners[at] == 1)
    chain.add_separate(sole[owner], cells)
  }

  expect chain.known.any(known => known.set.masks.blocks is [:selected(_)])
  for _ in 0..12 { chain.step() }
  for known in copy chain.known.last_items(4) { chain.check_reading(known) }
}

fn Chain.new(seed: u64, scale: Scale) -> Chain {
  var rng = random.new(seed)
  grid = Grid(scale.most_in_class, scale.other_sizes, edit rng)
  var chain = Chain { weights: grid.weights(), grid, rng, known: [] }
  chain.add_given(chain.rng.between(1, 4), kinds: 4, fewest: 3, most: 4)
  chain.add_given(chain.rng.between(0, 100), kinds: 1, fewest: 2, most: 3)
  chain.add_given(chain.rng.between(20, 150), kinds: chain.rng.between(1, 2), fewest: 1, most: 3)
  chain.add_given(chain.rng.between(60, 400), kinds: 1, fewest: 1, most: 1)

  // Narrow families break broad ones into many pieces.
  (broad, narrow) = (chain.known[0], chain.known[2])
  chain.add_separate(broad.set.subtract(chain.grid.layout, narrow.set), outside(broad, narrow))
  chain
}

fn Chain.add_given(edit self, count: Size, kinds: Int, fewest: Int, most: Int) {
  shapes = List.filled_by(count, _ => any_shape(kinds, fewest, most, edit @rng))
  grid = @grid
  masks = Conversion(grid.packing, grid.layout)
    .gather(count, (at, edit words) => grid.fill(shapes[at], edit words))
  @add(PartSet(masks), paint(shapes).map(coats => coats > 0))
}

fn Chain.step(edit self) {
  layout = @grid.layout
  (a, b, c) = (@pick(), @pick(), @pick())
  size = a.cells.size
  expect a.set.count_outside(layout, b.set) == @count(outside(a, b))

  match @rng.below(6) {
    0 | 1 => @add_separate(a.set.subtract(layout, b.set), outside(a, b))
    2 => @add(
      a.set.intersect(layout, b.set),
      List.filled_by(size, at => a.cells[at] and b.cells[at]),
    )
    3 => @add(
      part_sets.union([a, b, c], known => known.set),
      List.filled_by(size, at => a.cells[at] or b.cells[at] or c.cells[at]),
    )
    4 => {
      merged = a.set.merged(layout)
      if a.set.masks.is_separate { @add_separate(merged, a.cells) } else { @add(merged, a.cells) }
    }
    else => {
      owners = List.filled_by(size, at => Int(a.cells[at]) + Int(b.cells[at]) + Int(c.cells[at]))
      sole = part_sets.exclusive(layout, [a.set, b.set, c.set])
      for owner, given in [a, b, c] {
        @add_separate(sole[owner], List.filled_by(size, at => given.cells[at] and owners[at] == 1))
      }
    }
  }
}

fn outside(a: Known, b: Known) -> List<Bool> {
  List.filled_by(a.cells.size, at => a.cells[at] and not b.cells[at])
}

// Few results are large enough for a recipe, so those get more than their share of turns.
fn Chain.pick(edit self) -> Known {
  large = @known.filter(known => known.set.has_recipe())
  if not large.is_empty() and @rng.chance(0.4) { return large[@rng.below(large.size)] }
  @known[@rng.below(@known.size)]
}

fn Chain.count(self, cells: [Bool]) -> i128 {
  var parts: i128 = 0
  for at, has in cells {
    if has { parts += @weights[at] }
  }

  parts
}

fn Chain.add_separate(edit self, take set: PartSet, take cells: List<Bool>) {
  expect set.masks.is_separate
  @add(set, cells)
}

// Checks a result, and keeps it for later steps unless it's so large that they'd be slow.
fn Chain.add(edit self, take set: PartSet, take cells: List<Bool>) {
  (layout, parts) = (@grid.layout, @count(cells))
  shapes = check_blocks(@grid, set.masks)
  expect paint(shapes).map(coats => coats > 0) == cells
  expect set.count(layout) == parts
  expect set.masks.is_empty(layout) == (parts == 0)
  expect set.masks.mask_count(layout) == shapes.size

  limit = @rng.below(200)
  found = examples.pick(layout, set.masks, limit)
  expect found.size == min(i128(limit), parts) and Set.of(found).size == found.size
  expect found.all(part => cells[@grid.cell_of(part)])

  for _ in 0..20 {
    part = layout.fields.map(field => @rng.below(field.size))
    var mask = List.filled(layout.width(), u64(0))
    for at, field in layout.fields { field.add(edit mask, part[at]) }
    expect set.has(layout, mask) == cells[@grid.cell_of(part)]
    expect set.masks.has(layout, mask) == cells[@grid.cell_of(part)]
  }

  if shapes.size <= 3000 { @known.push(Known { set, cells }) }
}

fn Chain.check_reading(edit self, known: Known) {
  count = @rng.below(3)
  fields = @rng.sample(List.filled_by(@grid.options.size, at => at), count)
  rows = @grid.breakdown(known.cells, fields)
  var along = fields.map(at => Axis(at))
  expect breakdowns.of(@grid.layout, known.set, along) == rows

  var rng = copy @rng
  groups = fields.map(at => any_groups(@grid.layout.fields[at].size, edit rng))
  for at, in_field in groups {
    for group in in_field { along[at].add_group(group) }
  }

  expect breakdowns.of(@grid.layout, known.set, along) == added_up(rows, groups)

  parts = @count(known.cells)
  ranks = Set.of([0, parts / 7, parts / 7 + 1, parts / 2, parts - 1])
    .keys()
    .filter(rank => 0 <= rank < parts)
    .sorted()
  found = seeking.parts_at(@grid.layout, known.set, _ => ranks)
  expect found.all(part => known.cells[@grid.cell_of(part)])
  expect found.map(part => @grid.rank_of(known.cells, @weights, part)) == ranks
}

// Checks what the blocks promise, and returns all their shapes.
fn check_blocks(grid: Grid, range: Blocks) -> List<Shape> {
  by_block = range.blocks.map(block => check_block(grid, block))
  shapes = by_block.flat_map(in_block => in_block)
  if range.is_separate { expect are_separate(shapes) }

  if range.split_by is some(field_at) and by_block.size > 1 {
    var owners = Map<Int, Int>()
    for block_at, in_block in by_block {
      for class in in_block.flat_map(shape => shape[field_at]) {
        expect owners.get_or_insert(class, block_at) == block_at
      }
    }
  }

  shapes
}

fn check_block(grid: Grid, block: Block) -> List<Shape> {
  shapes = check_cover(grid, block.masks(grid.layout).value)
  expect block is :selected(_) or not shapes.is_empty()

  if block is :common(_, a, b) {
    (in_a, in_b) = (paint(check_cover(grid, a.value)), paint(check_cover(grid, b.value)))
    expect paint(shapes) == List.filled_by(in_a.size, at => in_a[at] * in_b[at])
  }

  shapes
}

// Reading a shape checks that no field is empty.
fn check_cover(grid: Grid, masks: Cover) -> List<Shape> {
  shapes = List.filled_by(masks.size, at => grid.shape_of(masks.mask(at)))
  if masks.is_separate { expect are_separate(shapes) }
  shapes
}

fn are_separate(shapes: [Shape]) -> Bool { paint(shapes).all(coats => coats <= 1) }
