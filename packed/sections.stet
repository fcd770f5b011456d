// Divides a set by its options into sections that can be counted.
//
// A section only keeps the masks that reach into it, so each is quicker to count than the one that
// it came from.

import ./blocks { Blocks }
import ./cover { Cover }
import ./formulas { Formula }
import ./layout { Layout, Options, contains }
import ./selection { Selection }
import ./sets
import ./terms { Sum }
import ./zones { Pool, Zone }

// A field's options are divided into this many runs at a time. With fewer, the same parts would be
// counted at more levels, and with more, each level would go over the masks more often.
const most_runs = 8

// A formula is quicker to count than a sum of more terms than this. But its work multiplies with
// each cluster of masks that narrows fields of its own, so it's only tried if few fields are
// uneven, and only for so many steps for each mask of each term.
const few_terms = 4
const few_fields = 16
const steps_per_mask = 4

// What all the sections of one set share.
pub type Survey {
  pub readonly layout: Layout,
  pool: Pool,
  are_separate: List<Bool>,  // For each source, whether its masks are.
  formula: Formula,
  sum: Sum?,  // The same parts of the same sources, unless that would be slow to count.
}

// The options at from..to of some field.
pub data Run { from: Size, to: Size } where from < to

// The set's parts that have some of each field's options. There may be none.
pub type Section {
  zone: Zone,
  // The sources that the zone has dropped because they have all of its region.
  covering: List<Int>,
}

pub fn Run.size(self) -> Size { @to - @from }

// Runs with the same options, in order. They're shorter, unless it has only one.
pub fn Run.divided(self) -> List<Run> {
  claim result.size > 0 and result[0].from == @from and result[result.size - 1].to == @to
  claim every at in 1..result.size { result[at - 1].to == result[at].from }
  claim @size() == 1 or result.size > 1

  count = min(@size(), most_runs)
  List.filled_by(count, at => {
    Run { from: @from + at * @size() / count, to: @from + (at + 1) * @size() / count }
  })
}

pub fn Survey.new(layout: Layout, parts: Selection, take sum: Sum?) -> Survey {
  are_separate = parts.sources.map(source => source.is_separate)
  Survey { layout, pool: parts.pool(layout), are_separate, formula: parts.formula, sum }
}

// The section with all of the set, or none if it plainly has no parts.
pub fn Survey.whole(self) -> Section? {
  var whole = Section { zone: try Zone.whole(@layout, @pool, @formula), covering: [] }
  for at in 0..@pool.masks.size { whole.note_if_covering(@pool, at) }
  whole
}

fn Section.note_if_covering(edit self, pool: Pool, at: Int) {
  if contains(pool.masks.mask(at), @zone.region) { @covering.push_unique(pool.owners[at]) }
}

// Its options in the field at that position, in order.
pub fn Section.options(self, survey: Survey, field_at: Int) -> List<Int> {
  survey.layout.fields[field_at].options(@zone.region)
}

// From its first option in that field to its last. It has them all, if it was only narrowed to
// runs.
pub fn Section.run(self, survey: Survey, field_at: Int) -> Run {
  field = survey.layout.fields[field_at]
  Run { from: field.first_option(@zone.region), to: field.last_option(@zone.region) + 1 }
}

// Whether no mask tells its options in that field apart. Then each goes with the same options of
// the other fields.
pub fn Section.is_even(self, survey: Survey, field_at: Int) -> Bool {
  field = survey.layout.fields[field_at]
  field.count(@zone.region) == 1
    or @zone.cutters.all(cutter => field.contains(survey.pool.masks.mask(cutter.at), @zone.region))
}

// The section for some of its options in that field, or none if that plainly has no parts.
pub fn Section.narrowed(self, survey: Survey, field_at: Int, kept: Options) -> Section? {
  zone = try @zone.narrowed(survey.layout, survey.pool, field_at, kept)
  var piece = Section { zone, covering: @covering }
  for cutter in @zone.cutters { piece.note_if_covering(survey.pool, cutter.at) }
  piece
}

pub fn Section.is_empty(self, survey: Survey) -> Bool {
  // With one source, any mask that reaches into the section gives it a part.
  survey.pool.source_count > 1 and @count(survey) == 0
}

pub fn Section.count(self, survey: Survey) -> i128 {
  layout = survey.layout
  if @zone.is_full() { return layout.count(@zone.region) }
  sum = survey.sum else return selection.count_zone(layout, survey.pool, @zone)

  // An even field gets all its options back. Otherwise it would look like the best to shard by.
  var added = List.filled(layout.width(), u64(0))
  var uneven = 0
  var in_runs: i128 = 1
  var in_fields: i128 = 1
  for at, field in layout.fields {
    if @is_even(survey, at) {
      field.fill(edit added)
      in_runs *= field.count(@zone.region)
      in_fields *= field.size
    } else {
      uneven += 1
    }
  }

  sources = @sources(survey, added)
  useful = sum.terms.filter(term => {
    not sources[term.kept].blocks.is_empty() and not @covering.any(at => term.removed.has(at))
  })

  if useful.size > few_terms and uneven <= few_fields {
    steps = steps_per_mask * useful.size * @zone.cutters.size
    if selection.count_in_steps(layout, survey.pool, @zone, steps) is some(parts) { return parts }
  }

  sets.count_terms(layout, sources, useful) / in_fields * in_runs
}

// Each source's masks within the region, with some options added to them all. A source that makes
// no difference here has none.
fn Section.sources(self, survey: Survey, added: [u64]) -> List<Frozen<Blocks>> {
  var covers = survey.are_separate.map(is_separate => Cover(added.size, is_separate))
  var mask = List.filled_by(added.size, word => @zone.region[word] | added[word])
  for owner in @covering { covers[owner].push(mask) }
  for cutter in @zone.cutters {
    for word, bits in survey.pool.masks.mask(cutter.at) {
      mask[word] = (bits & @zone.region[word]) | added[word]
    }

    covers[survey.pool.owners[cutter.at]].push(mask)
  }

  var sources = List<Frozen<Blocks>>()
  for masks in take covers { sources.push(Frozen.of(Blocks.of(masks))) }
  sources
}
