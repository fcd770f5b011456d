// Divides a region in two, again and again, until a formula has the same answer for all its parts.
//
// A source is settled in a region if one of its masks has all of that, or if none has any. Each one
// that's settled makes the formula simpler, and a few often decide it. So the work depends on how
// the masks overlap, and not on the number of ways that the sources could be combined.

import ./census { Census }
import ./cover { Cover }
import ./cutting { Cutter }
import ./formulas { Circuit, Formula, everything, nothing }
import ./halving { Halving }
import ./layout { Layout, contains }

// How many cutters are looked at to choose the field that divides a zone.
const most_voters = 32

// The masks of all the sources, and the number of the source that each is from.
pub data Pool { masks: Cover, owners: List<u32>, source_count: Size }

// The parts of a region that a formula has. The cutters are the masks that overlap the region, of
// the sources that the formula still uses.
pub type Zone { region: List<u64>, formula: Formula, cutters: List<Cutter> }

// The zone of the whole catalog, or none if it plainly has no parts.
pub fn Zone.whole(layout: Layout, pool: Pool, formula: Formula) -> Zone? {
  cutters = List.filled_by(pool.masks.size, at => {
    Cutter { at, share: F64(layout.count(pool.masks.mask(at))) / F64(layout.parts) }
  })

  Zone.settled(pool, layout.everything, formula, cutters)
}

// Its region, if it plainly has all of that.
pub fn Zone.mask(self) -> List<u64>? {
  if @is_full() { @region } else { none }
}

fn Zone.is_full(self) -> Bool { @formula.output == everything }

// The number of its parts, or none if it has to be divided first.
pub simd fn Zone.count(self, layout: Layout, pool: Pool, edit counter: Census) -> i128? {
  if @is_full() { return layout.count(@region) }
  if not census.can_count(layout, @region, @cutters.size) { return none }

  var parts = 0, in_sources = List.filled(pool.source_count, u64(0))
  for groups in counter.groups(layout, pool.masks, @region, @cutters).chunks(64) {
    var sets = [u16(0); 64]
    for k, group in groups { sets[k] = group.cutters }
    for cutter in @cutters { in_sources[pool.owners[cutter.at]] = 0 }
    for at, cutter in @cutters {
      bit = u16(1) << at
      var in_cutter: u64 = 0
      for k in 0..64 {
        in_cutter |= if (sets[k] & bit) != 0 { u64(1) << k } else { 0 }
      }

      in_sources[pool.owners[cutter.at]] |= in_cutter
    }

    selected = @formula.test(in_sources)
    for k, group in groups { parts += group.parts * Int((selected >> k) & 1) }
  }

  parts
}

// Adds the two halves of a zone that isn't full, leaving out one that plainly has no parts.
pub fn Zone.divide(take self, layout: Layout, pool: Pool, edit zones: List<Zone>) {
  @cutters.swap(@best_cutter(pool), @cutters.size - 1)
  half = Halving.of(layout, pool.masks, @region, @cutters) else @edge_of_last(layout, pool)
  var lower = copy @region, upper = copy @region
  cutting.cut_along(layout, half.field, half.lower, edit lower, edit upper)
  if @within(layout, pool, half.field, upper) is some(zone) { zones.push(zone) }
  if @within(layout, pool, half.field, lower) is some(zone) { zones.push(zone) }
}

// The position of the cutter that's likely to change the answer for the most parts.
fn Zone.best_cutter(self, pool: Pool) -> Int {
  var shares = List.filled(pool.source_count, 0.0)
  for cutter in @cutters {
    edit share = shares[pool.owners[cutter.at]]
    share += (1.0 - share) * cutter.share
  }

  influences = @formula.influences(shares)
  @cutters.find_max_by(cutter => (cutter.share * influences[pool.owners[cutter.at]], cutter.share))
    else panic("a formula that isn't settled uses a source")
}

// Divides the region where the last cutter ends, in the field where that goes through the fewest of
// the others. Those on its side count double, since that side is likely to be divided again.
fn Zone.edge_of_last(self, layout: Layout, pool: Pool) -> Halving {
  last = pool.masks.mask(@cutters[@cutters.size - 1].at)
  inside = List.filled_by(last.size, word => @region[word] & last[word])
  outside = List.filled_by(last.size, word => @region[word] & ~last[word])
  step = @cutters.size.ceil_div(most_voters)
  field_at = layout.fields.find_min_by(field => {
    if field.count(outside) == 0 { return Int.max_value() }

    var votes = 0
    for at in 0..@cutters.size by step {
      mask = pool.masks.mask(@cutters[at].at)
      votes += 2 * Int(field.shares(mask, inside)) + Int(field.shares(mask, outside))
    }

    votes
  })

  Halving { field: field_at else panic("a layout has a field"), lower: inside }
}

// The zone of a piece, which only differs from the region in the field at that position.
fn Zone.within(self, layout: Layout, pool: Pool, field_at: Int, take piece: List<u64>) -> Zone? {
  field = layout.fields[field_at]
  scale = F64(field.count(@region)) / F64(field.count(piece))
  var cutters = copy @cutters, kept = 0
  for cutter in @cutters {
    mask = pool.masks.mask(cutter.at)
    (before, after) = (field.count_common(mask, @region), field.count_common(mask, piece))
    cutters[kept] = Cutter { at: cutter.at, share: cutter.share * scale * F64(after) / F64(before) }
    kept += Int(after > 0)
  }

  cutters.truncate(kept)
  Zone.settled(pool, piece, @formula, cutters)
}

// Simplifies the formula by the sources that are settled, and drops the cutters that it then has no
// use for. Returns none if that leaves it with no parts.
fn Zone.settled(
  pool: Pool,
  take region: List<u64>,
  given: Formula,
  take cutters: List<Cutter>,
) -> Zone? {
  var circuit = Circuit(), inputs = List.filled(pool.source_count, nothing)
  for cutter in cutters {
    owner = pool.owners[cutter.at]
    if contains(pool.masks.mask(cutter.at), region) {
      inputs[owner] = everything
    } else if inputs[owner] == nothing {
      inputs[owner] = circuit.source(owner)
    }
  }

  output = circuit.add(given, inputs)
  if output == nothing { return none }

  formula = circuit.into_formula(output)
  is_used = formula.sources_used(pool.source_count)
  cutters.retain(cutter => is_used[pool.owners[cutter.at]])
  Zone { region, formula, cutters }
}
