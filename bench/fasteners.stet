// A catalog of 177 billion fasteners, and some groups of their options.
import partmask { Catalog, Group }
import ./numbering { numbered }

// Each attribute, and how many options it has.
pub const attributes: List<(Text, Int)> = [
  ("kind", 40),
  ("thread", 30),
  ("length", 80),
  ("head", 12),
  ("drive", 8),
  ("material", 16),
  ("grade", 10),
  ("finish", 15),
  ("pack", 8),
]

pub const sizes: List<Int> = attributes.map(((_, size)) => size)

// The attributes and their options are numbered, and not named.
pub fn catalog() -> Catalog { numbered(sizes) }

pub fn group_of(name: Str, from: Int, to: Int, step: Int = 1) -> Group {
  Group { name, options: List.filled_by((to - from).ceil_div(step), at => "{from + at * step}") }
}

// Groups of the third attribute.
pub fn lengths() -> List<Group> {
  [group_of("short", 0, 20), group_of("medium", 20, 50), group_of("long", 50, 80)]
}

// Every attribute, with a group for each half of its options.
pub fn halves() -> List<(Text, List<Group>)> {
  List.filled_by(sizes.size, at => {
    ("a{at}", [group_of("low", 0, sizes[at] / 2), group_of("high", sizes[at] / 2, sizes[at])])
  })
}
