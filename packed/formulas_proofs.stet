// Says which parts a wire stands for, in terms that only proofs use.

part of formulas

// Whether the set has a part, given the sources that have it.
pub spec fn Formula.holds(self, owners: [Int]) -> Bool { carries(@gates.value, @output, owners) }

pub spec fn Circuit.holds(self, wire: Int, owners: [Int]) -> Bool { carries(@gates, wire, owners) }

spec fn carries(gates: [Gate], wire: Int, owners: [Int]) -> Bool {
  decreases wire.abs()

  (wire > 0) == match gates.get(wire.abs() - 1) else Gate.always {
    :source(number) => owners.has(number)
    :both(a, b) if a.abs() < wire.abs() and b.abs() < wire.abs() =>
      carries(gates, a, owners) and carries(gates, b, owners)
    else => true
  }
}

// What the first turn whose source has a part says of it, given the sources that have it.
pub spec fn verdict(turns: [Turn], owners: [Int]) -> Bool? {
  turns.first_where(turn => owners.has(turn.source))?.is_in
}

pub spec fn Circuit.has(self, wire: Int) -> Bool { 1 <= wire.abs() <= @gates.size }

// Whether it still has the earlier circuit's wires, and they stand for the same sets.
pub spec fn Circuit.extends(self, earlier: Circuit) -> Bool {
  earlier.gates.size <= @gates.size and every wire: Int {
    every owners: List<Int> {
      if earlier.has(wire) { @holds(wire, owners) == earlier.holds(wire, owners) }
    }
  }
}

spec fn are_in_order(gates: [Gate]) -> Bool {
  every at, gate in gates {
    if gate is :both(a, b) { 1 <= a.abs() <= at and 1 <= b.abs() <= at }
  }
}

spec fn Circuit.any_holds(self, sets: [Int], from: Int, to: Int, owners: [Int]) -> Bool {
  any at, set in sets { from <= at < to and @holds(set, owners) }
}

spec fn Circuit.is_any_of(
  self,
  wire: Int,
  start: Circuit,
  sets: [Int],
  from: Int,
  to: Int,
) -> Bool {
  @has(wire) and every owners: List<Int> {
    @holds(wire, owners) == start.any_holds(sets, from, to, owners)
  }
}

// Whether a wire has the owner's parts that are in no earlier set, and in none from `later` on.
spec fn Circuit.is_sole(
  self,
  wire: Int,
  start: Circuit,
  sets: [Int],
  owner: Int,
  later: Int,
) -> Bool {
  @has(wire) and every owners: List<Int> {
    @holds(wire, owners)
      == (start.any_holds(sets, owner, owner + 1, owners)
        and not start.any_holds(sets, 0, owner, owners)
        and not start.any_holds(sets, later, sets.size, owners))
  }
}

// Whether a wire has just the parts that the original would, if its sources had the inputs' parts.
pub spec fn Circuit.copies(
  self,
  wire: Int,
  gates: [Gate],
  original: Int,
  start: Circuit,
  inputs: [Int],
) -> Bool {
  every owners: List<Int> {
    every theirs: List<Int> {
      if every at, input in inputs { theirs.has(at) == start.holds(input, owners) } {
        @holds(wire, owners) == carries(gates, original, theirs)
      }
    }
  }
}

spec fn are_owners(owners: [Int], in_sources: [u64], bit: Int) -> Bool {
  every number, word in in_sources { owners.has(number) == has_bit(word, bit) }
}

// Whether two lists of owners have the same ones of the used sources.
pub spec fn agree(a: [Int], b: [Int], used: [Bool]) -> Bool {
  every number, is_used in used {
    if is_used { a.has(number) == b.has(number) }
  }
}

// Whether each marked gate from that position on has had its inputs marked too.
spec fn are_followed(gates: [Gate], from: Int, is_read: [Bool], used: [Bool]) -> Bool {
  every at, gate in gates {
    if at >= from and is_read.get(at) == true {
      match gate {
        :always => true
        :source(number) => used.get(number) == true
        :both(a, b) => is_read.get(a.abs() - 1) == true and is_read.get(b.abs() - 1) == true
      }
    }
  }
}

proof fn later_gate_is_unread(gates: [Gate], later: Gate, wire: Int, owners: [Int]) {
  decreases wire.abs()
  claim if wire.abs() <= gates.size {
    carries(gates + [later], wire, owners) == carries(gates, wire, owners)
  }

  if gates.get(wire.abs() - 1) is some(:both(a, b))
      and a.abs() < wire.abs()
      and b.abs() < wire.abs() {
    later_gate_is_unread(gates, later, a, owners)
    later_gate_is_unread(gates, later, b, owners)
  }
}

proof fn only_used_matter(
  gates: [Gate],
  is_read: [Bool],
  used: [Bool],
  wire: Int,
  a: [Int],
  b: [Int],
) {
  require are_in_order(gates), are_followed(gates, 0, is_read, used)
  require is_read.get(wire.abs() - 1) == true
  decreases wire.abs()
  claim if agree(a, b, used) { carries(gates, wire, a) == carries(gates, wire, b) }

  if gates.get(wire.abs() - 1) is some(:both(first, second)) {
    only_used_matter(gates, is_read, used, first, a, b)
    only_used_matter(gates, is_read, used, second, a, b)
  }
}

pub proof fn order_is_ignored(formula: Formula, a: [Int], b: [Int]) {
  claim if every number: Int { a.has(number) == b.has(number) } {
    formula.holds(a) == formula.holds(b)
  }

  order_is_ignored_at(formula.gates.value, formula.output, a, b)
}

proof fn order_is_ignored_at(gates: [Gate], wire: Int, a: [Int], b: [Int]) {
  decreases wire.abs()
  claim if every number: Int { a.has(number) == b.has(number) } {
    carries(gates, wire, a) == carries(gates, wire, b)
  }

  if gates.get(wire.abs() - 1) is some(:both(first, second))
      and max(first.abs(), second.abs()) < wire.abs() {
    order_is_ignored_at(gates, first, a, b)
    order_is_ignored_at(gates, second, a, b)
  }
}
