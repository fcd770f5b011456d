// Draws lines and lists in a way that any program can repeat.
import partmask { Catalog, Family, Range }

pub data Draws { x: Int = 1 }

pub fn Draws.below(edit self, limit: Int) -> Int {
  @x = @x * 48_271 % 2_147_483_647
  @x % limit
}

// A line has one option of each of the first so many attributes, and a run of each other's, which
// may go round.
pub fn Draws.line(edit self, catalog: Catalog, fixed: Size = 0) -> Family {
  attributes = catalog.attributes()
  catalog.family(List.filled_by(attributes.size, at => {
    options = attributes[at].options
    start = @below(options.size)
    length = if at < fixed { 1 } else { @below(options.size) + 1 }
    (attributes[at].name, List.filled_by(length, step => options[(start + step) % options.size]))
  }))
}

pub fn Draws.lines(edit self, catalog: Catalog, count: Size, fixed: Size = 0) -> Range {
  catalog.range(List.filled_by(count, _ => @line(catalog, fixed)))
}

// A list with one part on each line.
pub fn Draws.single_parts(edit self, catalog: Catalog, count: Size) -> Range {
  @lines(catalog, count, fixed: catalog.attributes().size)
}
