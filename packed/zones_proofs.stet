// Says which parts a zone has, in terms that only proofs use.

part of zones

// The sources that have a part, going by these cutters.
spec fn Pool.owners_of(self, layout: Layout, cutters: [Cutter], part: Variant) -> List<Int> {
  claim every owner: Int {
    result.has(owner) == any cutter in cutters {
      @owner(cutter.at) == owner and @holds(layout, cutter.at, part)
    }
  }

  cutters.filter(cutter => @holds(layout, cutter.at, part)).map(cutter => @owner(cutter.at))
}

spec fn Pool.owner(self, at: Int) -> Int { @owners.get(at) else 0 }

spec fn Pool.holds(self, layout: Layout, at: Int, part: Variant) -> Bool {
  layout.holds(@masks.masks().get(at) else [], part)
}

spec fn Pool.has_all(self, cutters: [Cutter]) -> Bool {
  every cutter in cutters { 0 <= cutter.at < @masks.size }
}

spec fn Zone.holds(self, layout: Layout, pool: Pool, part: Variant) -> Bool {
  layout.holds(@region, part) and @formula.holds(pool.owners_of(layout, @cutters, part))
}

spec fn is_in(zone: Zone?, layout: Layout, pool: Pool, part: Variant) -> Bool {
  zone is some(known) and known.holds(layout, pool, part)
}

spec fn Zone.is_usable(self, layout: Layout, pool: Pool) -> Bool {
  layout.is_filled(@region) and pool.has_all(@cutters)
}

// Whether the zone has just the parts of the region that the formula does.
spec fn are_all_in(
  zone: Zone?,
  layout: Layout,
  pool: Pool,
  region: [u64],
  formula: Formula,
  cutters: [Cutter],
) -> Bool {
  (if zone is some(known) { known.is_usable(layout, pool) }) and every part: Variant {
    is_in(zone, layout, pool, part)
      == (layout.holds(region, part) and formula.holds(pool.owners_of(layout, cutters, part)))
  }
}
