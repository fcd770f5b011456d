// Describes a set of parts by which of some numbered sources have them, as a circuit of gates.
//
// Unlike a sum of terms, a formula only gains a gate or two for each call that it records.

// A wire stands for a set. It's a gate's position plus one, and its negative has all the other
// parts.
pub type Wire = Int

pub const everything: Wire = 1
pub const nothing: Wire = -1

// The first gate is `always`, and each gate only reads earlier ones.
type Gate = always | source(Int) | both(Wire, Wire)

// Formulas that were made together share their gates.
pub type Formula { gates: Frozen<List<Gate>>, pub readonly output: Wire }

// Where formulas are put together. A gate that it finds among the known ones isn't added again.
pub type Circuit { gates: List<Gate>, known: Map<(Wire, Wire), Size> = Map(), indexed: Size = 0 }

pub fn Circuit.new() -> Circuit { Circuit { gates: [:always] } }

pub fn Circuit.source(edit self, number: Int) -> Wire { @push(:source(number)) }

pub inline fn Circuit.both(edit self, a: Wire, b: Wire) -> Wire {
  if a == nothing or b == nothing or a == -b { return nothing }
  if a == everything or a == b { return b }
  if b == everything { return a }
  if @indexed > 0 and @known.get((a, b)) is some(at) { return at + 1 }
  @push(:both(a, b))
}

pub fn Circuit.either(edit self, a: Wire, b: Wire) -> Wire { -@both(-a, -b) }

// For each set, its parts that are in none of the others.
pub fn Circuit.exclusive(edit self, sets: [Wire]) -> List<Wire> {
  var sole = List<Wire>(), earlier = nothing, later = nothing
  for set in sets {
    sole.push(@both(set, -earlier))
    earlier = @either(earlier, set)
  }

  for at, set in reverse sets {
    sole[at] = @both(sole[at], -later)
    later = @either(later, set)
  }

  sole
}

// Copies a formula in, with each of its sources replaced by the wire at that position.
pub fn Circuit.add(edit self, formula: Formula, inputs: [Wire]) -> Wire {
  var copies = List<Wire>()
  copies.reserve(formula.gates.size)
  @gates.reserve(formula.gates.size)
  for gate in formula.gates.value {
    copies.push(match gate {
      :always => everything
      :source(number) => inputs[number]
      :both(a, b) => @both(copy_of(a, copies), copy_of(b, copies))
    })
  }

  copy_of(formula.output, copies)
}

fn copy_of(wire: Wire, copies: [Wire]) -> Wire { wire.sign() * copies[gate_of(wire)] }

fn gate_of(wire: Wire) -> Int { wire.abs() - 1 }

// Lets later formulas use the gates that are here so far. Otherwise a formula would double each
// time that it was combined with another that came from it.
pub fn Circuit.share_gates(edit self) {
  for at in @indexed..@gates.size {
    if @gates[at] is :both(a, b) { @known[(a, b)] = at }
  }

  @indexed = @gates.size
}

fn Circuit.push(edit self, gate: Gate) -> Wire {
  @gates.push(gate)
  @gates.size
}

pub fn Circuit.into_formula(take self, output: Wire) -> Formula {
  Formula { gates: Frozen.of(take @gates), output }
}

// The formula for another wire of the same circuit.
pub fn Formula.with_output(self, output: Wire) -> Formula { Formula { gates: @gates, output } }

// Tests 64 parts at once. It's given a word for each source, with a bit for each of the parts that
// the source has, and returns such a word for the set.
pub fn Formula.test(self, in_sources: [u64]) -> u64 {
  var words = List<u64>()
  words.reserve(@gates.size)
  for gate in @gates.value {
    words.push(match gate {
      :always => u64.max_value()
      :source(number) => in_sources[number]
      :both(a, b) => word_of(a, words) & word_of(b, words)
    })
  }

  word_of(@output, words)
}

fn word_of(wire: Wire, words: [u64]) -> u64 { words[gate_of(wire)] ^ u64.wrap(wire >> 63) }

// For each of so many sources, whether the output is wired to it.
pub fn Formula.sources_used(self, source_count: Size) -> List<Bool> {
  var used = List.filled(source_count, false), is_read = List.filled(@gates.size, false)
  is_read[gate_of(@output)] = true
  for at, gate in reverse @gates.value {
    if not is_read[at] { continue }
    match gate {
      :always => {}
      :source(number) => used[number] = true
      :both(a, b) => (is_read[gate_of(a)], is_read[gate_of(b)]) = (true, true)
    }
  }

  used
}

// Given the share of the parts that each source has, guesses the share for which it decides the
// answer. That only guides the order of some work.
pub fn Formula.influences(self, shares: [F64]) -> List<F64> {
  var chances = List<F64>()
  chances.reserve(@gates.size)
  for gate in @gates.value {
    chances.push(match gate {
      :always => 1.0
      :source(number) => shares[number]
      :both(a, b) => chance_of(a, chances) * chance_of(b, chances)
    })
  }

  var of_sources = List.filled(shares.size, 0.0), of_gates = List.filled(@gates.size, 0.0)
  of_gates[gate_of(@output)] = 1.0
  for at, gate in reverse @gates.value {
    match gate {
      :always => {}
      :source(number) => of_sources[number] += of_gates[at]
      :both(a, b) => {
        of_gates[gate_of(a)] += of_gates[at] * chance_of(b, chances)
        of_gates[gate_of(b)] += of_gates[at] * chance_of(a, chances)
      }
    }
  }

  of_sources
}

fn chance_of(wire: Wire, chances: [F64]) -> F64 {
  chance = chances[gate_of(wire)]
  if wire > 0 { chance } else { 1.0 - chance }
}
