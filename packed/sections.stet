// Divides a set by its options, in their order, into sections that can be counted.
//
// A section only keeps the masks that reach into it, so each is quicker to count than the one that
// it came from.

import ./formulas { Formula }
import ./layout { Layout }
import ./selection { Selection }
import ./zones { Pool, Zone }

// A field's options are divided into this many runs at a time. With fewer, the same parts would be
// counted at more levels, and with more, each level would go over the masks more often.
const most_runs = 8

// What all the sections of one set share.
pub type Survey { pub readonly layout: Layout, pool: Pool, formula: Formula }

// The options at from..to of some field.
pub data Run { from: Size, to: Size } where from < to

// The set's parts that have one run of each field's options. There may be none.
pub type Section { zone: Zone }

pub fn Run.size(self) -> Size { @to - @from }

// Runs with the same options, in order. They're shorter, unless it has only one.
pub fn Run.divided(self) -> List<Run> {
  count = min(@size(), most_runs)
  List.filled_by(count, at => {
    Run { from: @from + at * @size() / count, to: @from + (at + 1) * @size() / count }
  })
}

pub fn Survey.new(layout: Layout, parts: Selection) -> Survey {
  Survey { layout, pool: parts.pool(layout), formula: parts.formula }
}

// The section with all of the set, or none if it plainly has no parts.
pub fn Survey.whole(self) -> Section? { Section { zone: try Zone.whole(@layout, @pool, @formula) } }

// Its options in the field at that position.
pub fn Section.run(self, survey: Survey, field_at: Int) -> Run {
  field = survey.layout.fields[field_at]
  Run { from: field.first_option(@zone.region), to: field.last_option(@zone.region) + 1 }
}

// Whether no mask tells its options in that field apart. Then each goes with the same options of
// the other fields.
pub fn Section.is_even(self, survey: Survey, field_at: Int) -> Bool {
  field = survey.layout.fields[field_at]
  field.count(@zone.region) == 1
    or @zone.cutters.all(cutter => field.contains(survey.pool.masks.mask(cutter.at), @zone.region))
}

// The section for some of its options in that field, or none if that plainly has no parts.
pub fn Section.narrowed(self, survey: Survey, field_at: Int, run: Run) -> Section? {
  Section { zone: try @zone.narrowed(survey.layout, survey.pool, field_at, run.from, run.to) }
}

pub fn Section.is_empty(self, survey: Survey) -> Bool {
  // With one source, any mask that reaches into the section gives it a part.
  survey.pool.source_count > 1 and @count(survey) == 0
}

pub fn Section.count(self, survey: Survey) -> i128 {
  selection.count_zone(survey.layout, survey.pool, @zone)
}
