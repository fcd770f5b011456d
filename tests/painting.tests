// A plain version for larger sets than model.tests can list by name. It works on masks, and paints
// each one's cells on a grid.
//
// A cell stands for many parts, since each of its coordinates is a class of options that always go
// together. So a catalog can have any number of parts, and counts can be far too large for a float.
import random
import ../packed/breakdowns { Row }
import ../packed/layout { Layout }

const classes = 4
const painted_fields = 7
const cell_count = 1 << (2 * painted_fields)

// How many masks have each cell.
pub type Coats = List<Int>

// For each of the painted fields, which of its classes a family has.
pub type Shape = List<List<Int>>

// The fields after the painted ones always have all their options.
pub data Grid { packing: Layout, layout: Layout, options: List<List<List<Int>>> }

// Only the plain catalog has single parts, and only the wide one doesn't fit in a vector. `floats`
// has about 2^48 parts, where sums stop using floats, `inexact` about 2^62, and `huge` over 2^126.
pub table Scale | most_in_class: Int | other_sizes: List<Int> {
  plain         | 1                  | []
  two           | 4                  | []
  four          | 7                  | [5]
  floats        | 5                  | [7, 7, 7, 7, 7, 7, 7]
  inexact       | 5                  | [7, 7, 7, 7, 7, 7, 7, 7, 7, 7, 7, 7]
  huge          | 1                  | List.filled(40, 7)
  wide          | 30                 | [3, 130]
}

// Each class has from one option to the most.
pub fn Grid.new(most: Int, other_sizes: [Int], edit rng: random.Rng) -> Grid {
  var options = List<List<List<Int>>>(), sizes = List<Int>()
  for _ in 0..painted_fields {
    var in_field = List<List<Int>>(), size = 0
    for _ in 0..classes {
      in_class = rng.between(most.ceil_div(2), most)
      in_field.push(List.filled_by(in_class, at => size + at))
      size += in_class
    }

    options.push(in_field)
    sizes.push(size)
  }

  packing = Layout.of(sizes + other_sizes) else panic("too many parts")
  Grid { layout: packing.for_vectors(), packing, options }
}

// A random shape, which has so many classes of the first field, and so many of each other.
pub fn any_shape(kinds: Int, fewest: Int, most: Int, edit rng: random.Rng) -> Shape {
  List.filled_by(painted_fields, at => {
    size = if at == 0 { kinds } else { rng.between(fewest, most) }
    rng.sample(List.filled_by(classes, class => class), size)
  })
}

// Sets a family's bits, in words that have no gaps.
pub fn Grid.fill(self, shape: Shape, edit words: [u64]) {
  for at, field in @packing.fields {
    for option in @options_of(shape, at) { field.add(edit words, option) }
  }
}

fn Grid.options_of(self, shape: Shape, at: Int) -> List<Int> {
  if at >= painted_fields {
    return List.filled_by(@layout.fields[at].size, option => option)
  }

  shape[at].flat_map(class => @options[at][class])
}

// Reads a range's mask, which has to have whole classes, some in each field, and no other bit.
pub fn Grid.shape_of(self, mask: [u64]) -> Shape {
  shape = List.filled_by(painted_fields, at => {
    List.filled_by(classes, class => class).filter(class => {
      bit = @layout.fields[at].start + @options[at][class][0]
      (mask[bit / 64] >> (bit % 64)) & 1 == 1
    })
  })

  var expected = List.filled(mask.size, u64(0))
  for at, field in @layout.fields {
    if at >= painted_fields {
      field.fill(edit expected)
      continue
    }

    for option in @options_of(shape, at) { field.add(edit expected, option) }
  }

  expect mask == expected and shape.all(chosen => not chosen.is_empty())
  shape
}

pub fn paint(shapes: [Shape]) -> Coats {
  var coats = List.filled(cell_count, 0)
  for shape in shapes { paint_from(shape, 0, edit coats) }
  coats
}

fn paint_from(shape: [List<Int>], cell: Int, edit coats: [Int]) {
  for class in shape[0] {
    next = cell * classes + class
    if shape.size == 1 { coats[next] += 1 } else { paint_from(shape[1..], next, edit coats) }
  }
}

// The number of parts in each cell.
pub fn Grid.weights(self) -> List<i128> {
  var in_others: i128 = 1
  for field in @layout.fields[painted_fields..] { in_others *= field.size }

  var weights: List<i128> = [in_others]
  for in_field in @options {
    weights = weights.flat_map(weight => in_field.map(class => weight * class.size))
  }

  weights
}

// The cell of a part, which is given as the position of its option in each field.
pub fn Grid.cell_of(self, part: [Int]) -> Int {
  var cell = 0
  for at, in_field in @options {
    class = in_field.find_where(options => options.has(part[at])) else panic("no such option")
    cell = cell * classes + class
  }

  cell
}

fn class_of(cell: Int, field_at: Int) -> Int {
  cell / classes.pow(painted_fields - 1 - field_at) % classes
}

// The rows for the cells that are set, by some of the painted fields.
pub fn Grid.breakdown(self, cells: [Bool], fields: [Int]) -> List<Row> {
  var by_classes = Map<List<Int>, i128>()
  for cell, weight in @weights() {
    if cells[cell] {
      by_classes.get_or_insert(fields.map(at => class_of(cell, at)), 0) += weight
    }
  }

  var rows = List<Row>()
  for chosen, parts in by_classes {
    var combinations: List<List<Int>> = [[]]
    for k, at in fields {
      combinations =
        combinations.flat_map(start => @options[at][chosen[k]].map(option => start + [option]))
    }

    rows.append(combinations.map(options => Row {
      labels: options,
      parts: parts / combinations.size,
    }))
  }

  rows.sorted_by(row => row.labels)
}

// Adds up those rows, as a buyer would by hand, given each field's groups of options.
pub fn added_up(rows: [Row], groups: [List<List<Int>>]) -> List<Row> {
  var totals = Map<List<Int>, i128>()
  for row in rows {
    labels = List.filled_by(groups.size, at => {
      option = row.labels[at]
      groups[at].find_where(group => group.has(option)) else (groups[at].size + option)
    })

    totals.get_or_insert(labels, 0) += row.parts
  }

  totals.map((labels, parts) => Row { labels, parts }).sorted_by(row => row.labels)
}

// Up to a dozen groups of a field's options, which can leave some out.
pub fn any_groups(options: Size, edit rng: random.Rng) -> List<List<Int>> {
  var groups = List.filled(rng.below([3, 13][rng.below(2)]), List<Int>())
  places = groups.size + rng.below(3)
  for option in 0..options {
    if places > 0 and edit groups.get(rng.below(places)) is some(group) { group.push(option) }
  }

  for edit group in groups { rng.shuffle(edit group) }
  groups.filter(group => not group.is_empty())
}

// How many parts of the cells that are set come before this one, in catalog order.
pub fn Grid.rank_of(self, cells: [Bool], weights: [i128], part: [Int]) -> i128 {
  var rank: i128 = 0, start = 0, starts = 1
  for at in painted_fields..part.size { rank = rank * @layout.fields[at].size + part[at] }

  // Each pass adds the parts that first differ from it in that field.
  for at, in_field in @options {
    step = classes.pow(painted_fields - 1 - at)
    for class, options in in_field {
      var parts: i128 = 0
      for cell in start + class * step..start + (class + 1) * step {
        if cells[cell] { parts += weights[cell] }
      }

      rank += parts / (starts * options.size) * options.count(option => option < part[at])
    }

    own = class_of(@cell_of(part), at)
    (start, starts) = (start + own * step, starts * in_field[own].size)
  }

  rank
}
