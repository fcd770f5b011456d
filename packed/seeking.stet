// Finds the parts that have given ranks in catalog order, by counting the sections before them.

import parallel
import ./examples { Positions }
import ./layout { Layout }
import ./part_sets { PartSet }
import ./sections { Section, Survey }

// A part's options in the first few fields, and its rank among a section's parts that start so.
data Sought { options: Positions, rank: i128 }

// Some parts that are sought in one section. They all have options in the same fields, where the
// section is even. It has so many combinations of those fields' options, and so many parts for
// each.
data Search { section: Section, sought: List<Sought>, starts: i128, per_start: i128 }

// Gives choose the set's count, and returns the parts that have the ranks it chooses. Those have to
// be in order.
pub fn parts_at(layout: Layout, set: PartSet, choose: fn(i128) -> List<i128>) -> List<Positions> {
  if set.masks.blocks is [:singles(stock)] {
    sorted = stock.sorted_by(List.filled_by(layout.fields.size, at => at), (_, option) => option)
    return choose(stock.count()).map(rank => sorted.options_of(sorted.codes[Int(rank)]))
  }

  survey = set.survey(layout)
  section = survey.whole() else return []
  count = section.count(survey)
  sought = choose(count).map(rank => Sought { options: [], rank })
  if sought.is_empty() { return [] }

  var search = Search { section, sought, starts: 1, per_start: count }, parts = List<Positions>()
  search.finish(survey, 0)
  for part in take search.sought { parts.push(part.options) }
  parts.sort()
  parts
}

// Gives the sought parts their options in the fields from that position on. It may reorder them.
// allow(may-not-terminate): each level has fewer options.
fn Search.finish(edit self, survey: Survey, from: Size) {
  for field_at in from..survey.layout.fields.size {
    if not @section.is_even(survey, field_at) {
      var searches = @deal_to_runs(survey, field_at)
      parallel.each_index(searches.size, at => searches[at].finish(survey, field_at))
      for search in take searches { @sought.append(search.sought) }
      return
    }

    run = @section.run(survey, field_at)
    (@starts, @per_start) = (@starts * run.size(), @per_start / run.size())
    for edit part in @sought {
      part.options.push(run.from + Int(part.rank / @per_start))
      part.rank %= @per_start
    }
  }

  if @per_start != 1 { panic("an option of every field makes one part") }
}

// Moves the sought parts to a new search for each run of that field's options that has any.
fn Search.deal_to_runs(edit self, survey: Survey, field_at: Size) -> List<Search> {
  @sought.sort_by(part => -part.rank)
  runs = @section.run(survey, field_at).divided()
  var searches = List<Search>(), before: i128 = 0
  for at, run in runs {
    if @sought.is_empty() { break }

    section = @section.narrowed(survey, field_at, :run(run.from, run.to)) else continue
    per_start = if at == runs.size - 1 {
      @per_start - before
    } else {
      section.count(survey) / @starts
    }

    var sought = @sought.split_off(@sought.partition_point(part => part.rank >= before + per_start))
    for edit part in sought { part.rank -= before }
    if not sought.is_empty() {
      searches.push(Search { section, sought, starts: @starts, per_start })
    }

    before += per_start
  }

  if not @sought.is_empty() { panic("each rank is in one of the runs") }
  searches
}
