// Divides a region in two, again and again, until a formula has the same answer for all its parts.
//
// A source is settled in a region if one of its masks has all of that, or if none has any. Each one
// that's settled makes the formula simpler, and a few often decide it. So the work depends on how
// the masks overlap, and not on the number of ways that the sources could be combined.

part zones_proofs

import ./bits
import ./census { Census }
import ./cover { Cover }
import ./cutting { Cutter }
import ./formulas { Circuit, Formula, everything, nothing }
import ./halving { Halving }
import ./layout { Layout, Options, contains }
import ./meaning { Variant }

// How many cutters are looked at to choose the field that divides a zone.
const most_voters = 32

// The masks of all the sources, and the number of the source that each is from.
pub data Pool { masks: Cover, owners: List<u32>, source_count: Size }

// The parts of a region that a formula has. The cutters are the masks that overlap the region, of
// the sources that the formula still uses.
pub type Zone {
  pub readonly region: List<u64>,
  formula: Formula,
  pub readonly cutters: List<Cutter>,
}

// The zone of the whole catalog, or none if it plainly has no parts.
pub fn Zone.whole(layout: Layout, pool: Pool, formula: Formula) -> Zone? {
  cutters = List.filled_by(pool.masks.size, at => {
    Cutter { at, share: F64(layout.count(pool.masks.mask(at))) / F64(layout.parts) }
  })

  Zone.settled(layout, pool, layout.everything, formula, cutters)
}

// Its region, if it plainly has all of that.
pub fn Zone.mask(self) -> List<u64>? {
  if @is_full() { @region } else { none }
}

pub fn Zone.is_full(self) -> Bool { @formula.output == everything }

// The number of its parts, or none if it has to be divided first.
pub simd fn Zone.count(self, layout: Layout, pool: Pool, edit counter: Census) -> i128? {
  if @is_full() { return layout.count(@region) }
  if not census.can_count(layout, @region, @cutters.size) { return none }

  var parts = 0, in_sources = List.filled(pool.source_count, u64(0))
  for subtotals in counter.subtotals(layout, pool.masks, @region, @cutters).chunks(64) {
    var sets = [u16(0); 64]
    for k, subtotal in subtotals { sets[k] = subtotal.cutters }
    for cutter in @cutters { in_sources[pool.owners[cutter.at]] = 0 }
    for at, cutter in @cutters {
      bit = u16(1) << at
      var in_cutter: u64 = 0
      for k in 0..64 {
        in_cutter |= if (sets[k] & bit) != 0 { u64(1) << k } else { 0 }
      }

      in_sources[pool.owners[cutter.at]] |= in_cutter
    }

    selected = @formula.test(in_sources)
    for k, subtotal in subtotals { parts += subtotal.parts * Int((selected >> k) & 1) }
  }

  parts
}

// The two halves of a zone that isn't full. One that plainly has no parts is none.
pub fn Zone.halves(take self, layout: Layout, pool: Pool) -> (Zone?, Zone?) {
  // Each of its parts is in just one half, and no other part is in either.
  claim if (old self).is_usable(layout, pool) {
    every part: Variant {
      Int(is_in(result.0, layout, pool, part)) + Int(is_in(result.1, layout, pool, part))
        == Int((old self).holds(layout, pool, part))
    }
  }

  claim if (old self).is_usable(layout, pool) {
    every half in [result.0, result.1] {
      if half is some(zone) { zone.is_usable(layout, pool) }
    }
  }

  @cutters.swap(@best_cutter(pool), @cutters.size - 1)
  prove every part: Variant {
    @holds(layout, pool, part) == (old self).holds(layout, pool, part)
  } by {
    formulas.order_is_ignored(
      @formula,
      pool.owners_of(layout, @cutters, part),
      pool.owners_of(layout, old @cutters, part),
    )
  }

  half = Halving.of(layout, pool.masks, @region, @cutters) else @edge_of_last(layout, pool)
  var lower = copy @region, upper = copy @region
  cutting.cut_along(layout, half.field, half.lower, edit lower, edit upper)
  (@within(layout, pool, half.field, lower), @within(layout, pool, half.field, upper))
}

// The zone of its parts whose option, in the field at that position, is one of these. The region
// has to have one of them.
pub fn Zone.narrowed(self, layout: Layout, pool: Pool, field_at: Int, kept: Options) -> Zone? {
  claim if @is_usable(layout, pool) {
    (if result is some(zone) { zone.is_usable(layout, pool) }) and every part: Variant {
      is_in(result, layout, pool, part)
        == (@holds(layout, pool, part) and kept.has(part.options.get(field_at) else -1))
    }
  }

  var piece = copy @region
  layout.fields[field_at].keep(edit piece, kept)
  if not layout.overlap(piece, piece) { panic("a zone is narrowed to some of its options") }
  @within(layout, pool, field_at, piece)
}

// The position of the cutter that's likely to change the answer for the most parts.
fn Zone.best_cutter(self, pool: Pool) -> Int {
  var shares = List.filled(pool.source_count, 0.0)
  for cutter in @cutters {
    edit share = shares[pool.owners[cutter.at]]
    share += (1.0 - share) * cutter.share
  }

  influences = @formula.influences(shares)
  @cutters.find_max_by(cutter => (cutter.share * influences[pool.owners[cutter.at]], cutter.share))
    else panic("a formula that isn't settled uses a source")
}

// Divides the region where the last cutter ends, in the field where that goes through the fewest of
// the others. Those on its side count double, since that side is likely to be divided again.
fn Zone.edge_of_last(self, layout: Layout, pool: Pool) -> Halving {
  claim if layout.fits(@region) { result.divides(layout, @region) }

  last = pool.masks.mask(@cutters[@cutters.size - 1].at)
  inside = List.filled_by(last.size, word => @region[word] & last[word])
  outside = List.filled_by(last.size, word => @region[word] & ~last[word])
  step = @cutters.size.ceil_div(most_voters)
  field_at = layout.fields.find_min_by(field => {
    if field.count(outside) == 0 { return Int.max_value() }

    var votes = 0
    for at in 0..@cutters.size by step {
      mask = pool.masks.mask(@cutters[at].at)
      votes += 2 * Int(field.shares(mask, inside)) + Int(field.shares(mask, outside))
    }

    votes
  }) else panic("a layout has a field")

  Halving.at(layout, @region, field_at, inside)
}

// The zone of a piece, which only differs from the region in the field at that position.
fn Zone.within(self, layout: Layout, pool: Pool, field_at: Int, take piece: List<u64>) -> Zone? {
  spec is_usable = pool.has_all(@cutters) and layout.is_filled(old piece)
  claim if is_usable {
    are_all_in(result, layout, pool, old piece, @formula, @cutters)
  }

  field = layout.fields[field_at]
  scale = F64(field.count(@region)) / F64(field.count(piece))
  var cutters = copy @cutters, kept = 0
  for done, cutter in @cutters {
    invariant every k in 0..kept {
      any known in @cutters { known.at == cutters[k].at }
    }

    invariant if is_usable {
      every j in 0..done {
        if field.is_shared(pool.masks.masks()[@cutters[j].at], piece) {
          any k in 0..kept { cutters[k].at == @cutters[j].at }
        }
      }
    }

    mask = pool.masks.mask(cutter.at)
    (before, after) = (field.count_common(mask, @region), field.count_common(mask, piece))
    cutters[kept] = Cutter { at: cutter.at, share: cutter.share * scale * F64(after) / F64(before) }
    kept += Int(after > 0)
    proof bits.counts_compare(mask, piece, field.start, field.end())
  }

  cutters.truncate(kept)
  prove every part: Variant {
    if is_usable and layout.holds(piece, part) {
      @formula.holds(pool.owners_of(layout, cutters, part))
        == @formula.holds(pool.owners_of(layout, @cutters, part))
    }
  } by {
    formulas.order_is_ignored(
      @formula,
      pool.owners_of(layout, cutters, part),
      pool.owners_of(layout, @cutters, part),
    )
  }

  Zone.settled(layout, pool, piece, @formula, cutters)
}

// Simplifies the formula by the sources that are settled, and drops the cutters that it then has no
// use for. Returns none if that leaves it with no parts.
fn Zone.settled(
  layout: Layout,
  pool: Pool,
  take region: List<u64>,
  given: Formula,
  take cutters: List<Cutter>,
) -> Zone? {
  claim if pool.has_all(old cutters) and layout.is_filled(old region) {
    are_all_in(result, layout, pool, old region, given, old cutters)
  }

  formula = try simplified(layout, pool, region, given, cutters)
  drop_unused(layout, pool, formula, edit cutters)
  Zone { region, formula, cutters }
}

fn drop_unused(layout: Layout, pool: Pool, formula: Formula, edit cutters: List<Cutter>) {
  claim if pool.has_all(old cutters) { pool.has_all(cutters) }
  claim every part: Variant {
    formula.holds(pool.owners_of(layout, cutters, part))
      == formula.holds(pool.owners_of(layout, old cutters, part))
  }

  is_used = formula.sources_used(pool.source_count)
  cutters.retain(cutter => is_used[pool.owners[cutter.at]])
  prove every part: Variant {
    formulas.agree(
      pool.owners_of(layout, cutters, part),
      pool.owners_of(layout, old cutters, part),
      is_used,
    )
  }
}

fn simplified(
  layout: Layout,
  pool: Pool,
  region: [u64],
  given: Formula,
  cutters: [Cutter],
) -> Formula? {
  spec is_usable = pool.has_all(cutters)
  claim every part: Variant {
    if is_usable and layout.holds(region, part) {
      owners = pool.owners_of(layout, cutters, part)
      (result is some(formula) and formula.holds(owners)) == given.holds(owners)
    }
  }

  var circuit = Circuit(), inputs = List.filled(pool.source_count, nothing)
  for done, cutter in cutters {
    invariant every number, input in inputs {
      circuit.has(input)
        and if input == everything {
          every part: Variant {
            if is_usable and layout.holds(region, part) {
              pool.owners_of(layout, cutters, part).has(number)
            }
          }
        } else if input == nothing {
          every at in 0..done { pool.owner(cutters[at].at) != number }
        } else {
          every owners: List<Int> { circuit.holds(input, owners) == owners.has(number) }
        }
    }

    owner = pool.owners[cutter.at]
    if contains(pool.masks.mask(cutter.at), region) {
      inputs[owner] = everything
    } else if inputs[owner] == nothing {
      inputs[owner] = circuit.source(owner)
    }
  }

  prove every part: Variant {
    if is_usable and layout.holds(region, part) {
      owners = pool.owners_of(layout, cutters, part)
      every at, input in inputs { owners.has(at) == circuit.holds(input, owners) }
    }
  }

  output = circuit.add(given, inputs)
  if output == nothing { none } else { circuit.into_formula(output) }
}
