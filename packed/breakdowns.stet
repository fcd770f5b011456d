// Counts a set's parts by their options in some of the fields.

import parallel
import ./layout { Layout }
import ./part_sets { PartSet }
import ./sections { Run, Section, Survey }

// The position of an option in each of those fields, and the number of parts that have them all.
pub data Row { options: List<Int>, parts: i128 }

// The fields are given by their positions. Each row has a part, and they're sorted by their
// options.
pub fn of(layout: Layout, set: PartSet, fields: [Int]) -> List<Row> {
  if set.masks.blocks is [:singles(stock)] {
    sorted = stock.sorted_by(fields)
    return sorted.codes
      .chunks_by(code => code)
      .map(same => Row { options: sorted.options_of(same[0]), parts: same.size })
  }

  survey = set.survey(layout)
  var rows = rows_in(survey, survey.whole() else return [], fields, 0)
  rows.sort_with((a, b) => a.options < b.options)
  rows
}

// Divides the section until it's even in all the fields, as it's known to be in the first so many.
// allow(may-not-terminate): each level has fewer options.
fn rows_in(survey: Survey, section: Section, fields: [Int], known: Size) -> List<Row> {
  var even = known
  while even < fields.size and section.is_even(survey, fields[even]) { even += 1 }
  if even == fields.size {
    return shared_out(section.count(survey), fields.map(at => section.run(survey, at)))
  }

  // Otherwise every combination of the later fields might be tried, for no row.
  if even > known and section.is_empty(survey) { return [] }

  field_at = fields[even]
  by_run = parallel.map(section.run(survey, field_at).divided(), run => {
    rows_in(
      survey,
      section.narrowed(survey, field_at, :run(run.from, run.to)) else return List<Row>(),
      fields,
      even,
    )
  })

  var rows = List<Row>()
  for in_run in take by_run { rows.append(in_run) }
  rows
}

// Shares the parts equally among all the combinations of the runs' options.
fn shared_out(parts: i128, runs: [Run]) -> List<Row> {
  if parts == 0 { return [] }

  var rows: List<Row> = [Row { options: runs.map(run => run.from), parts }]
  for at, run in runs {
    if run.size() == 1 { continue }
    rows = rows.flat_map(row => List.filled_by(run.size(), step => {
      var options = copy row.options
      options[at] += step
      Row { options, parts: row.parts / run.size() }
    }))
  }

  rows
}
