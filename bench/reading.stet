// Times breakdowns, pages and samples of two large results.
import partmask { Group, Range }
import ./fasteners { group_of, halves, lengths }
import ./markets { Market }
import ./timing { Filter, Timer }

pub fn run(filter: Filter) {
  filter.run("gaps", timer => time_reading(timer, Market(5, lines: 600).gaps()))
  filter.run("not_single_sourced", timer => {
    market = Market(24, lines: 600)
    time_reading(timer, market.wanted.subtract(market.single_sourced()))
  })
}

fn time_reading(timer: Timer, range: Range) {
  timer.time("count", () => range.count())
  for names in ["a0", "a7", "a8", "a2", "a1_a2"] {
    timer.time("by_{names}", () => range.breakdown(names.split('_').map(name => "{name}")).size)
  }

  timer.time("three_lengths", () => range.breakdown_by_groups([("a2", lengths())]).size)
  timer.time("scattered", () => {
    range.breakdown_by_groups([("a1", by_last_digit(30)), ("a2", by_last_digit(80))]).size
  })

  timer.time("all_halves", () => range.breakdown_by_groups(halves()).size)
  timer.time("first_page", () => range.page(0, 100).size)
  timer.time("late_page", () => range.page(3_000_000_000, 100).size)
  for limit in [100, 1000] {
    timer.time("sample_{limit}", () => range.sample(limit, seed: 1).size)
  }
}

fn by_last_digit(options: Size) -> List<Group> {
  List.filled_by(10, digit => group_of("ends in {digit}", digit, options, step: 10))
}
