// Times asking what several suppliers or lists all have, and what two or more of them have.
import partmask { Part, Range }
import ./draws { Draws }
import ./markets { Market, in_all }
import ./numbering { numbered }
import ./timing { Filter, Timer }

const bolt_sizes: List<Int> = [6, 9, 3]

pub fn run(filter: Filter) {
  bolts = numbered(bolt_sizes)
  filter.run("sold_by_all", timer => timer.count_and_read(() => {
    var drawn = Draws {}
    in_all(List.filled_by(40, _ => drawn.lines(bolts, 20)))
  }))

  filter.run("same_lines", timer => {
    timer.count_and_read(() => in_all(List.filled(10, Market(1, lines: 600).listed[0])))
  })

  filter.run("both_lists", timer => timer.count_and_read(() => in_all(orders((_, _) => true))))
  filter.run("shorter_lists", timer => {
    timer.count_and_read(() => in_all(orders((list, part) => part[2 * list] != "0")))
  })

  filter.run("long_suppliers", timer => {
    suppliers = Market(5, lines: 3000).listed
    for count in [3, 5] {
      timer.time("first_{count}", () => in_all(suppliers[..count]).count())
    }
  })

  for count in [10, 24] {
    filter.run("two_of_{count}", timer => time_two_sources(timer, count))
  }
}

// Two lists of 300,000 bolts, less those that aren't to be kept.
fn orders(is_kept: fn(Int, Part) -> Bool) -> List<Range> {
  var bolts = numbered(bolt_sizes), drawn = Draws {}
  List.filled_by(2, list => {
    lines = List.filled_by(300_000, _ => drawn.line(bolts, fixed: 3))
    bolts.range(
      lines.filter(line => is_kept(list, line.choices().map(((_, options)) => options[0])))
    )
  })
}

fn time_two_sources(timer: Timer, suppliers: Size) {
  market = Market(suppliers, lines: 600)
  (sold, sole) = (market.catalog.union(market.listed), market.single_sourced())
  timer.time("two_counts", () => sold.count() - sole.count())
  timer.time("outside", () => sold.count_outside(sole))
  timer.time("subtracted", () => sold.subtract(sole).count())
}
