// Asks questions about any number of suppliers up to 40, and compares the answers with a table of
// who sells what.
//
// The first attribute is a kind of part. What's wanted is all of kind 0, where lines only differ in
// a few cells. Each supplier also has a kind of its own, which is cut into billions of families. So
// a call that listed a large result would never finish, and nor would one whose work doubled with
// each supplier.
import partmask { Catalog, Family, Part, Range, Row }
import random
import ../bench/numbering { numbered, numbers }

const most_suppliers = 40

// A cell is an option of each of the three attributes after the kind.
const side = 4
const cells: List<Int> = List.filled_by(side * side * side, cell => cell)

// The other attributes come in pairs. Taking out a corner of each pair doubles the families.
const pairs = 32
const parts_in_cell: i128 = i128(1) << (2 * pairs)

// A range, and whether it has each cell of kind 0.
data Known { range: Range, has: List<Bool> }

data Crowd { catalog: Catalog, size: Size, rng: random.Rng }

test "sole sources are found among any number of suppliers with withdrawn lines" {
  var crowd = Crowd(each(2..=most_suppliers))
  suppliers = List.filled_by(crowd.size, at => {
    listed = crowd.lines(4, [crowd.kind(at)])
    listed.subtract(crowd.lines(2, crowd.corners(at)))
  })

  crowd.check(crowd.lines(12, []), crowd.single_sourced(suppliers))
}

test "the sole sources of any number of suppliers are compared with what's wanted" {
  var crowd = Crowd(each(2..=most_suppliers))
  suppliers =
    List.filled_by(crowd.size, at => { crowd.lines(3, crowd.corners(at + 1) + [crowd.kind(at)]) })

  crowd.check(crowd.lines(12, []), crowd.single_sourced(suppliers))
}

test "the gaps of any number of suppliers are counted together" {
  var crowd = Crowd(each(2..=most_suppliers))
  suppliers = List.filled_by(crowd.size, at => crowd.lines(50, crowd.corners(at)))
  wanted = crowd.lines(12, [])
  own_kinds = crowd.catalog.range(List.filled_by(suppliers.size, at => crowd.kind(at)))
  needed = wanted.range.union(own_kinds)
  any_gap = Known {
    range: crowd.catalog.union(suppliers.map(supplier => needed.subtract(supplier.range))),
    has: cells.map(cell => wanted.has[cell] and sellers(suppliers, cell) < suppliers.size),
  }

  expect any_gap.range.count() == any_gap.parts() + own_kinds.count()
  crowd.check(wanted, any_gap)
}

fn Crowd.new(size: Size) -> Crowd {
  sizes: List<Int> = [most_suppliers + 2, side, side, side]
  Crowd { catalog: numbered(sizes + List.filled(2 * pairs, 2)), size, rng: random.new(u64(size)) }
}

fn Crowd.kind(self, owner: Int) -> Family { @catalog.family([("a0", ["{owner + 1}"])]) }

fn Crowd.corners(self, owner: Int) -> List<Family> {
  List.filled_by(pairs, at => {
    @catalog.family([("a0", ["{owner + 1}"]), ("a{4 + 2 * at}", ["0"]), ("a{5 + 2 * at}", ["0"])])
  })
}

// A range of the given families, and of so many random ones of kind 0.
fn Crowd.lines(edit self, count: Size, take families: List<Family>) -> Known {
  var has = cells.map(_ => false)
  for _ in 0..count {
    (a, b, c) = (@any_options(), @any_options(), @any_options())
    for cell in cells {
      (x, y, z) = (cell / (side * side), cell / side % side, cell % side)
      if a.has("{x}") and b.has("{y}") and c.has("{z}") { has[cell] = true }
    }

    families.push(@catalog.family([("a0", ["0"]), ("a1", a), ("a2", b), ("a3", c)]))
  }

  Known { range: @catalog.range(families), has }
}

fn Crowd.any_options(edit self) -> List<Text> {
  count = @rng.between(1, 2)
  @rng.sample(numbers(0, side), count)
}

fn Crowd.single_sourced(self, suppliers: [Known]) -> Known {
  Known {
    range: @catalog.union(@catalog.sole_sources(suppliers.map(supplier => supplier.range))),
    has: cells.map(cell => sellers(suppliers, cell) == 1),
  }
}

// Compares what's wanted with a result, in each way that there is.
fn Crowd.check(self, wanted: Known, other: Known) {
  outside = wanted.subtract(other)
  expect wanted.range.count_outside(other.range) == outside.parts()

  for known in [outside, wanted.intersect(other)] {
    expect known.range.count() == known.parts()
    expect known.range.is_empty() == (known.parts() == 0)
    expect cells.map(cell => known.range.has(part_in(cell))) == known.has
    expect known.range.breakdown(["a0", "a1", "a2", "a3"])
      == cells
        .filter(cell => known.has[cell])
        .map(cell => Row { options: start_of(cell), count: parts_in_cell })

    // This is the first part of the last cell.
    if cells.last_where(cell => known.has[cell]) is some(last) {
      expect known.range.page(known.parts() - parts_in_cell, 1) == [part_in(last)]
    }

    examples = known.range.examples(100)
    expect Set.of(examples).size == min(known.parts(), 100)
    expect examples.all(part => cells.any(cell => known.has[cell] and is_in(part, cell)))
  }

  expect outside.range.families().sum(family => family.count()) == outside.parts()
  expect @catalog.range(outside.range.families()).count() == outside.parts()
}

fn part_in(cell: Int) -> Part { start_of(cell) + List.filled(2 * pairs, "0") }

fn is_in(part: Part, cell: Int) -> Bool { part[..4] == start_of(cell) }

fn start_of(cell: Int) -> List<Text> {
  ["0", "{cell / (side * side)}", "{cell / side % side}", "{cell % side}"]
}

fn sellers(suppliers: [Known], cell: Int) -> Size { suppliers.count(known => known.has[cell]) }

fn Known.parts(self) -> i128 { parts_in_cell * @has.count(has => has) }

fn Known.subtract(self, other: Known) -> Known {
  has = cells.map(cell => @has[cell] and not other.has[cell])
  Known { range: @range.subtract(other.range), has }
}

fn Known.intersect(self, other: Known) -> Known {
  has = cells.map(cell => @has[cell] and other.has[cell])
  Known { range: @range.intersect(other.range), has }
}
