// A market of many suppliers of fasteners, whose lines are drawn so that any program can draw the
// same ones.
import partmask { Catalog, Range }
import ./draws { Draws }
import ./fasteners

const wanted_lines = 200

// Each line has one option of the first attribute. There's a range of withdrawn lines for each
// supplier, or there are none.
pub data Market { catalog: Catalog, wanted: Range, listed: List<Range>, withdrawn: List<Range> }

pub fn Market.new(suppliers: Size, lines: Size, withdrawn: Size = 0) -> Market {
  catalog = fasteners.catalog()
  var drawn = Draws {}
  Market {
    wanted: drawn.lines(catalog, wanted_lines, fixed: 1),
    listed: List.filled_by(suppliers, _ => drawn.lines(catalog, lines, fixed: 1)),
    withdrawn: List.filled_by(suppliers * Int(withdrawn > 0), _ => {
      drawn.lines(catalog, withdrawn, fixed: 1)
    }),
    catalog,
  }
}

// What each supplier still sells.
pub fn Market.suppliers(self) -> List<Range> {
  if @withdrawn.is_empty() { return @listed }
  List.filled_by(@listed.size, at => @listed[at].subtract(@withdrawn[at]))
}

pub fn Market.single_sourced(self) -> Range { @catalog.union(@catalog.sole_sources(@suppliers())) }

// What's wanted, and no supplier sells.
pub fn Market.gaps(self) -> Range { @wanted.subtract(@catalog.union(@suppliers())) }

// The ranges are intersected in turn.
pub fn in_all(ranges: [Range]) -> Range {
  var common = copy ranges[0]
  for range in ranges[1..] { common = common.intersect(range) }
  common
}

// What's wanted, and at least one supplier lacks.
pub fn Market.any_gap(self) -> Range {
  @catalog.union(@suppliers().map(supplier => @wanted.subtract(supplier)))
}

// How many suppliers still sell the part. This only looks at the lines as they were drawn.
pub fn Market.sellers(self, part: [Text]) -> Size {
  var sellers = 0
  for at, lines in @listed {
    sellers += Int(lines.has(part) and (@withdrawn.is_empty() or not @withdrawn[at].has(part)))
  }

  sellers
}
