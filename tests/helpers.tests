// The catalogs, ranges and helpers that several test files share.
import partmask { Attribute, Catalog, Family, Part, Range }
import tasks
import ../bench/numbering { numbered }

// SPEC.md's 162 bolts, in six threads, nine lengths and three finishes.
pub fn spec_bolts() -> Catalog {
  Catalog([
    Attribute { name: "thread", options: ["M3", "M4", "M5", "M6", "M8", "M10"] },
    Attribute { name: "length", options: ["8", "10", "12", "16", "20", "25", "30", "40", "50"] },
    Attribute { name: "finish", options: ["plain", "zinc", "black"] },
  ])
}

// README.md's 36 bolts. The next three ranges are of these.
pub fn readme_bolts() -> Catalog {
  Catalog([
    Attribute { name: "thread", options: ["M4", "M6", "M8"] },
    Attribute { name: "length", options: ["10", "20", "30", "40"] },
    Attribute { name: "finish", options: ["plain", "zinc", "black"] },
  ])
}

pub fn acme() -> Range {
  readme_bolts()
    .range_of([[("thread", ["M4", "M6"])], [("length", ["10", "20"]), ("finish", ["zinc"])]])
}

pub fn acme_gaps() -> Range { readme_bolts().everything().to_range().subtract(acme()) }

pub fn zinc() -> Range { readme_bolts().range_of([[("finish", ["zinc"])]]) }

pub fn names_of(catalog: Catalog) -> List<Text> {
  catalog.attributes().map(attribute => attribute.name)
}

fn choices_of(catalog: Catalog, part: Part) -> List<(Text, List<Text>)> {
  List.filled_by(part.size, at => (catalog.attributes()[at].name, List.filled(1, part[at])))
}

// The family that has just this part.
pub fn family_of(catalog: Catalog, part: Part) -> Family {
  catalog.family(choices_of(catalog, part))
}

// A range with a family for each of the parts.
pub fn stock_of(catalog: Catalog, parts: [Part]) -> Range {
  catalog.range_of(parts.map(part => choices_of(catalog, part)))
}

pub fn panics(call: fn()) -> Bool {
  tasks.isolated(() => call()) catch _ { return true }
  false
}

// The call is stopped, and the test fails, if it needs more memory than that.
pub fn in_megabytes<E: Copy + Owned>(most: Size, call: fn() fails E) {
  tasks.isolated(limits: tasks.Limits { memory: most << 20 }, () => call())
}

// Three quarters of a catalog of 2^126 parts, as two families that overlap.
pub fn three_quarters() -> Range {
  numbered(List.filled(126, 2)).range_of([[("a0", ["0"])], [("a1", ["1"])]])
}
