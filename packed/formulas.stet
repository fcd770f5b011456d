// Describes a set of parts by which of some numbered sources have them, as a circuit of gates.
//
// Unlike a sum of terms, a formula only gains a gate or two for each call that it records.

part formulas_proofs

// A wire stands for a set. It's a gate's position plus one, and its negative has all the other
// parts.
pub type Wire = Int

pub const everything: Wire = 1
pub const nothing: Wire = -1

// The first gate is `always`, and each gate only reads earlier ones.
type Gate = always | source(Int) | both(Wire, Wire)

// Formulas that were made together share their gates.
pub type Formula { gates: Frozen<List<Gate>>, pub readonly output: Wire }
  claim are_in_order(@gates.value)

// The first of some turns whose source has a part says whether that's in the set. It isn't if none
// has it.
pub data Turn { source: Int, is_in: Bool }

// Where formulas are put together. A gate that it finds among the known ones isn't added again.
pub type Circuit { gates: List<Gate>, known: Map<(Wire, Wire), Size> = Map(), indexed: Size = 0 }
  claim @gates.size > 0 and @gates[0] is :always and are_in_order(@gates)
  claim every wires, at in @known { at < @gates.size and @gates[at] == :both(wires.0, wires.1) }

pub fn Circuit.new() -> Circuit { Circuit { gates: [:always] } }

pub fn Circuit.source(edit self, number: Int) -> Wire {
  claim @extends(old self) and @has(result) and result > everything
  claim every owners: List<Int> { @holds(result, owners) == owners.has(number) }

  @push(:source(number))
}

pub inline fn Circuit.both(edit self, a: Wire, b: Wire) -> Wire {
  claim @extends(old self)
  claim if (old self).has(a) and (old self).has(b) {
    @has(result) and every owners: List<Int> {
      @holds(result, owners) == ((old self).holds(a, owners) and (old self).holds(b, owners))
    }
  }

  if a == nothing or b == nothing or a == -b { return nothing }
  if a == everything or a == b { return b }
  if b == everything { return a }
  if @indexed > 0 and @known.get((a, b)) is some(at) { return at + 1 }
  @push(:both(a, b))
}

pub fn Circuit.either(edit self, a: Wire, b: Wire) -> Wire {
  claim @extends(old self)
  claim if (old self).has(a) and (old self).has(b) {
    @has(result) and every owners: List<Int> {
      @holds(result, owners) == ((old self).holds(a, owners) or (old self).holds(b, owners))
    }
  }

  -@both(-a, -b)
}

pub fn Circuit.without(edit self, a: Wire, b: Wire) -> Wire {
  claim @extends(old self)
  claim if (old self).has(a) and (old self).has(b) {
    @has(result) and every owners: List<Int> {
      @holds(result, owners) == ((old self).holds(a, owners) and not (old self).holds(b, owners))
    }
  }

  @both(a, -b)
}

// For each set, its parts that are in none of the others.
pub fn Circuit.exclusive(edit self, sets: [Wire]) -> List<Wire> {
  spec start = old self
  spec is_wired = every set in sets { start.has(set) }
  claim @extends(start) and result.size == sets.size
  claim if is_wired {
    every owner, wire in result {
      every owners: List<Int> {
        @holds(wire, owners) == every at, set in sets { start.holds(set, owners) == (at == owner) }
      }
    }
  }

  var sole = List<Wire>(), earlier = nothing, later = nothing
  for at, set in sets {
    invariant @extends(start) and sole.size == at
    invariant if is_wired {
      @is_any_of(earlier, start, sets, 0, at)
        and every owner, wire in sole { @is_sole(wire, start, sets, owner, sets.size) }
    }

    sole.push(@without(set, earlier))
    earlier = @either(earlier, set)
  }

  for at, set in reverse sets {
    invariant @extends(start) and sole.size == sets.size
    invariant if is_wired {
      @is_any_of(later, start, sets, at, sets.size) and every owner, wire in sole {
        @is_sole(wire, start, sets, owner, if owner < at { sets.size } else { owner + 1 })
      }
    }

    sole[at] = @without(sole[at], later)
    later = @either(later, set)
  }

  sole
}

// Copies a formula in, with each of its sources replaced by the wire at that position.
pub fn Circuit.add(edit self, formula: Formula, inputs: [Wire]) -> Wire {
  spec start = old self
  spec is_wired = every input in inputs { start.has(input) }
  claim @extends(start)
  claim if is_wired {
    @has(result) and @copies(result, formula.gates.value, formula.output, start, inputs)
  }

  var copies = List<Wire>()
  copies.reserve(formula.gates.size)
  @gates.reserve(formula.gates.size)
  for at, gate in formula.gates.value {
    invariant @extends(start) and copies.size == at
    invariant if is_wired {
      every done, wire in copies {
        @has(wire) and @copies(wire, formula.gates.value, done + 1, start, inputs)
      }
    }

    copies.push(match gate {
      :always => everything
      :source(number) => inputs[number]
      :both(a, b) => @both(copy_of(a, copies), copy_of(b, copies))
    })
  }

  copy_of(formula.output, copies)
}

fn copy_of(wire: Wire, copies: [Wire]) -> Wire { wire.sign() * copies[gate_of(wire)] }

fn gate_of(wire: Wire) -> Int { wire.abs() - 1 }

// Lets later formulas use the gates that are here so far. Otherwise a formula would double each
// time that it was combined with another that came from it.
pub fn Circuit.share_gates(edit self) {
  for at in @indexed..@gates.size {
    if @gates[at] is :both(a, b) { @known[(a, b)] = at }
  }

  @indexed = @gates.size
}

fn Circuit.push(edit self, gate: Gate) -> Wire {
  require if gate is :both(a, b) { 1 <= a.abs() <= @gates.size and 1 <= b.abs() <= @gates.size }
  claim @gates == old @gates + [gate] and result == @gates.size and @extends(old self)

  spec before = @gates
  @gates.push(gate)
  prove every wire: Int {
    every owners: List<Int> {
      if wire.abs() <= before.size {
        carries(@gates, wire, owners) == carries(before, wire, owners)
      }
    }
  } by {
    later_gate_is_unread(before, gate, wire, owners)
  }

  @gates.size
}

pub fn Circuit.into_formula(take self, output: Wire) -> Formula {
  claim every owners: List<Int> { result.holds(owners) == (old self).holds(output, owners) }

  Formula { gates: Frozen.of(take @gates), output }
}

// The formula for another wire of the same circuit.
pub fn Formula.with_output(self, output: Wire) -> Formula { Formula { gates: @gates, output } }

// Describes the set as sources that are asked in turn, if it was only made by adding some and
// taking others away. The latest comes first.
pub fn Formula.turns(self) -> List<Turn>? {
  claim if result is some(all) {
    every owners: List<Int> { (verdict(all, owners) else false) == @holds(owners) }
  }

  var turns = List<Turn>(), wire = @output
  loop {
    decreases wire.abs()
    invariant every owners: List<Int> {
      (verdict(turns, owners) else carries(@gates.value, wire, owners)) == @holds(owners)
    }

    if wire > 0 and @source_of(wire) is some(source) {
      return turns + [Turn { source, is_in: true }]
    }

    :both(a, b) = @gates[gate_of(wire)] else return none
    (lacked, rest) = if b < 0 and @source_of(b) is not none { (b, a) } else { (a, b) }
    if lacked > 0 { return none }
    turns.push(Turn { source: try @source_of(lacked), is_in: wire < 0 })
    wire = if wire > 0 { rest } else { -rest }
  }
}

fn Formula.source_of(self, wire: Wire) -> Int? {
  if @gates[gate_of(wire)] is :source(number) { number } else { none }
}

// Tests 64 parts at once. It's given a word for each source, with a bit for each of the parts that
// the source has, and returns such a word for the set.
pub fn Formula.test(self, in_sources: [u64]) -> u64 {
  claim every bit in 0..64 {
    every owners: List<Int> {
      if are_owners(owners, in_sources, bit) { has_bit(result, bit) == @holds(owners) }
    }
  }

  var words = List<u64>()
  words.reserve(@gates.size)
  for at, gate in @gates.value {
    invariant words.size == at
    invariant every done, word in words {
      every bit in 0..64 {
        every owners: List<Int> {
          if are_owners(owners, in_sources, bit) {
            has_bit(word, bit) == carries(@gates.value, done + 1, owners)
          }
        }
      }
    }

    words.push(match gate {
      :always => u64.max_value()
      :source(number) => in_sources[number]
      :both(a, b) => word_of(a, words) & word_of(b, words)
    })
  }

  word_of(@output, words)
}

fn word_of(wire: Wire, words: [u64]) -> u64 {
  word = words[gate_of(wire)]
  if wire > 0 { word } else { ~word }
}

// For each of so many sources, whether the output is wired to it.
pub fn Formula.sources_used(self, source_count: Size) -> List<Bool> {
  claim result.size == source_count
  claim every a: List<Int> {
    every b: List<Int> {
      if agree(a, b, result) { @holds(a) == @holds(b) }
    }
  }

  var used = List.filled(source_count, false), is_read = List.filled(@gates.size, false)
  is_read[gate_of(@output)] = true
  for at, gate in reverse @gates.value {
    // A gate only reads earlier ones, so it's marked before its turn comes.
    invariant is_read[@output.abs() - 1] and are_followed(@gates.value, at, is_read, used)

    if not is_read[at] { continue }
    match gate {
      :always => {}
      :source(number) => used[number] = true
      :both(a, b) => (is_read[gate_of(a)], is_read[gate_of(b)]) = (true, true)
    }
  }

  prove every a: List<Int> {
    every b: List<Int> {
      if agree(a, b, used) { @holds(a) == @holds(b) }
    }
  } by {
    only_used_matter(@gates.value, is_read, used, @output, a, b)
  }

  used
}

// Given the share of the parts that each source has, guesses the share for which it decides the
// answer. That only guides the order of some work.
pub fn Formula.influences(self, shares: [F64]) -> List<F64> {
  var chances = List<F64>()
  chances.reserve(@gates.size)
  for gate in @gates.value {
    chances.push(match gate {
      :always => 1.0
      :source(number) => shares[number]
      :both(a, b) => chance_of(a, chances) * chance_of(b, chances)
    })
  }

  var of_sources = List.filled(shares.size, 0.0), of_gates = List.filled(@gates.size, 0.0)
  of_gates[gate_of(@output)] = 1.0
  for at, gate in reverse @gates.value {
    match gate {
      :always => {}
      :source(number) => of_sources[number] += of_gates[at]
      :both(a, b) => {
        of_gates[gate_of(a)] += of_gates[at] * chance_of(b, chances)
        of_gates[gate_of(b)] += of_gates[at] * chance_of(a, chances)
      }
    }
  }

  of_sources
}

fn chance_of(wire: Wire, chances: [F64]) -> F64 {
  chance = chances[gate_of(wire)]
  if wire > 0 { chance } else { 1.0 - chance }
}
