// Catalogs that several test files use.
import partmask { Attribute, Catalog, Part, Range }
import tasks
import ../bench/numbering { numbered }

pub fn bolts() -> Catalog {
  Catalog.new([
    Attribute { name: "thread", options: ["M3", "M4", "M5", "M6", "M8", "M10"] },
    Attribute { name: "length", options: ["8", "10", "12", "16", "20", "25", "30", "40", "50"] },
    Attribute { name: "finish", options: ["plain", "zinc", "black"] },
  ])
}

pub fn names_of(catalog: Catalog) -> List<Text> {
  catalog.attributes().map(attribute => attribute.name)
}

// A range with a family for each of the parts.
pub fn stock_of(catalog: Catalog, parts: [Part]) -> Range {
  names = names_of(catalog)
  catalog.range_of(
    parts.map(part => List.filled_by(part.size, at => (names[at], List.filled(1, part[at]))))
  )
}

pub fn panics(call: fn()) -> Bool {
  tasks.isolated(() => call()) catch _ { return true }
  false
}

// The call is stopped, and the test fails, if it needs more memory than that.
pub fn in_megabytes<E: Copy + Owned>(most: Size, call: fn() fails E) {
  tasks.isolated(limits: tasks.Limits { memory: most << 20 }, () => call())
}

// Three quarters of a catalog of 2^126 parts, as two families that overlap.
pub fn three_quarters() -> Range {
  numbered(List.filled(126, 2)).range_of([[("a0", ["0"])], [("a1", ["1"])]])
}
