// Catalogs whose names are numbers, for benchmarks and tests.
import partmask { Attribute, Catalog }

// A catalog whose attributes are a0, a1 and so on, with options 0, 1 and so on.
pub fn numbered(sizes: [Int]) -> Catalog {
  Catalog(List.filled_by(sizes.size, at => Attribute {
    name: "a{at}",
    options: numbers(0, sizes[at]),
  }))
}

pub fn numbers(from: Int, to: Int) -> List<Text> { List.filled_by(to - from, at => "{from + at}") }
