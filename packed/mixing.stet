// Describes several sets by one list of sources, so that they can be combined.

import ./blocks { Blocks }
import ./formulas { Circuit, Wire, nothing }
import ./selection { Selection }
import ./terms { Sum }

// There's a wire for each source.
pub type Mixer { sources: List<Frozen<Blocks>>, wires: List<Wire>, circuit: Circuit }

// A set, as a wire of a mixer, and also as a sum unless that would take too many terms.
pub data Ingredient { wire: Wire, sum: Sum? }

pub fn Mixer.new() -> Mixer { Mixer { sources: [], wires: [], circuit: Circuit() } }

// None of the blocks can be unlisted.
pub fn Mixer.add_masks(edit self, take masks: Blocks) -> Ingredient {
  number = @numbers_of([Frozen.of(masks)])[0]
  Ingredient { wire: @wires[number], sum: Sum.of(number, []) }
}

// The sum has to be of the same parts and sources.
pub fn Mixer.add(edit self, parts: Selection, sum: Sum?) -> Ingredient {
  if not @sources.is_empty() { @circuit.share_gates() }
  numbers = @numbers_of(parts.sources)
  inputs = numbers.map(number => @wires[number])
  Ingredient { wire: @circuit.add(parts.formula, inputs), sum: sum?.renumbered(numbers) }
}

pub fn Mixer.both(edit self, a: Ingredient, b: Ingredient) -> Ingredient {
  Ingredient { wire: @circuit.both(a.wire, b.wire), sum: sum_of(a, b, (x, y) => x.both(y)) }
}

pub fn Mixer.without(
  edit self,
  kept: Ingredient,
  removed: Ingredient,
  is_inside_removed: Bool,
) -> Ingredient {
  sum = sum_of(kept, removed, (x, y) => x.without(y, is_inside_removed))
  Ingredient { wire: @circuit.without(kept.wire, removed.wire), sum }
}

pub fn Mixer.either(edit self, a: Ingredient, b: Ingredient) -> Ingredient {
  Ingredient { wire: @circuit.either(a.wire, b.wire), sum: sum_of(a, b, (x, y) => x.either(y)) }
}

fn sum_of(a: Ingredient, b: Ingredient, combine: fn(Sum, Sum) -> Sum?) -> Sum? {
  combine(try a.sum, try b.sum)
}

// For each set, its parts that are in none of the others.
pub fn Mixer.exclusive(edit self, all: [Ingredient]) -> List<Ingredient> {
  sole = @circuit.exclusive(all.map(set => set.wire))
  List.filled_by(all.size, owner => Ingredient { wire: sole[owner], sum: sole_sum(all, owner) })
}

fn sole_sum(all: [Ingredient], owner: Int) -> Sum? {
  var sum = try all[owner].sum
  for at, other in all {
    if at != owner { sum = try sum.without(try other.sum) }
  }

  sum
}

// Returns a selection whose sources are these ranges, in order, and the output for each one's parts
// that are in none of the others.
pub fn exclusive_of(ranges: [Blocks]) -> (Selection, List<Wire>) {
  var mixer = Mixer()
  for range in ranges { mixer.push(Frozen.of(range)) }
  sole = mixer.circuit.exclusive(mixer.wires)
  (mixer.into_selection(nothing), sole)
}

pub fn Mixer.into_selection(take self, output: Wire) -> Selection {
  Mixer { sources, circuit, .. } = take self
  Selection { sources, formula: circuit.into_formula(output) }
}

// A source that two sets use gets one number, so that its terms can cancel. One set can have
// thousands, so they aren't compared with each other, and are expected to be in the order they
// were.
fn Mixer.numbers_of(edit self, own: [Frozen<Blocks>]) -> List<Int> {
  known = @sources.size
  var numbers = List<Int>(), likely = 0
  for source in own {
    number = position_of(source.value, @sources[..known], likely) else @sources.size
    if number == @sources.size { @push(source) }
    numbers.push(number)
    likely = number + 1
  }

  numbers
}

fn position_of(source: Blocks, sources: [Frozen<Blocks>], likely: Int) -> Int? {
  if likely < sources.size and sources[likely].blocks == source.blocks { return likely }
  sources.find_where(known => known.blocks == source.blocks)
}

fn Mixer.push(edit self, take source: Frozen<Blocks>) {
  @wires.push(@circuit.source(@sources.size))
  @sources.push(source)
}
