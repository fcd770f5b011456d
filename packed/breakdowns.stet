// Counts a set's parts by their options, or groups of options, in some of the fields.

import parallel
import ./axes { Axis }
import ./layout { Layout, Options }
import ./part_sets { PartSet }
import ./sections { Run, Section, Survey }
import ./singles { Singles }

// A label on each axis, and the number of parts whose options have them all.
pub data Row { labels: List<Int>, parts: i128 }

// How many of a section's options have a label.
data Share { label: Int, options: Size }

// Each row has a part, and they're sorted by their labels.
pub fn of(layout: Layout, set: PartSet, along: [Axis]) -> List<Row> {
  if set.masks.blocks is [:singles(stock)] { return of_stock(stock.value, along) }

  survey = set.survey(layout)
  var rows = rows_in(survey, survey.whole() else return [], along, 0)
  rows.sort_with((a, b) => a.labels < b.labels)
  rows
}

fn of_stock(stock: Singles, along: [Axis]) -> List<Row> {
  has_groups = along.any(axis => axis.has_groups())

  // A label may not fit in a code's digit, but a stand-in does.
  sorted = stock.sorted_by(along.map(axis => axis.field_at), (at, option) => {
    if has_groups { along[at].stand_in(option) } else { option }
  })

  var rows = sorted.codes
    .chunks_by(code => code)
    .map(same => Row { labels: sorted.options_of(same[0]), parts: same.size })
  if not has_groups { return rows }

  for edit row in rows {
    for at, axis in along { row.labels[at] = axis.label(row.labels[at]) }
  }

  rows.sort_with((a, b) => a.labels < b.labels)
  rows
}

// Divides the section until no axis needs that, as is known of the first so many. A group is never
// divided, so the work goes by the rows, and not by the combinations of options that they stand
// for.
// allow(may-not-terminate): each level has fewer options.
fn rows_in(survey: Survey, section: Section, along: [Axis], known: Size) -> List<Row> {
  var done = known
  while done < along.size and not needs_dividing(survey, section, along[done]) { done += 1 }
  if done == along.size { return shared_out(survey, section, along) }

  // Otherwise every combination of the later fields might be tried, for no row.
  if done > known and section.is_empty(survey) { return [] }

  by_piece = parallel.map(divided(survey, section, along[done]), kept => {
    piece = section.narrowed(survey, along[done].field_at, kept) else return List<Row>()
    rows_in(survey, piece, along, done)
  })

  var rows = List<Row>()
  for in_piece in take by_piece { rows.append(in_piece) }
  rows
}

fn needs_dividing(survey: Survey, section: Section, axis: Axis) -> Bool {
  if section.is_even(survey, axis.field_at) { return false }
  not axis.has_groups() or shares(survey, section, axis).size > 1
}

// Deals the section's options on that axis into a few pieces, with each label's in just one.
fn divided(survey: Survey, section: Section, axis: Axis) -> List<Options> {
  if not axis.has_groups() {
    return section.run(survey, axis.field_at).divided().map(run => Options.run(run.from, run.to))
  }

  alike = axis.by_label(section.options(survey, axis.field_at)).values()
  Run { from: 0, to: alike.size }.divided().map(run => {
    Options.listed(alike[run.from..run.to].flat_map(options => options))
  })
}

// Shares the parts among all the combinations of the section's labels, by how many options each
// has. The section has to be even on any axis where it has more than one label.
fn shared_out(survey: Survey, section: Section, along: [Axis]) -> List<Row> {
  parts = section.count(survey)
  if parts == 0 { return [] }

  firsts = along.map(axis => axis.label(section.run(survey, axis.field_at).from))
  var rows: List<Row> = [Row { labels: firsts, parts }]
  for at, axis in along {
    if section.run(survey, axis.field_at).size() == 1 { continue }
    on_axis = shares(survey, section, axis)
    if on_axis.size == 1 { continue }

    options = on_axis.sum(share => share.options)
    rows = rows.flat_map(row => on_axis.map(share => {
      var labels = copy row.labels
      labels[at] = share.label
      Row { labels, parts: row.parts / options * share.options }
    }))
  }

  rows
}

fn shares(survey: Survey, section: Section, axis: Axis) -> List<Share> {
  options = section.options(survey, axis.field_at)
  if not axis.has_groups() { return options.map(label => Share { label, options: 1 }) }
  axis.by_label(options).map((label, alike) => Share { label, options: alike.size })
}
