// Times the package. The first argument is a suite:
//
//   calls, follow_up, reading, shared_parts, repeats or daily_changes [BENCHMARK]
//   review [ROUNDS [by_family | by_list]]
//   many_suppliers QUESTION SUPPLIERS LINES WITHDRAWN
//
// Each suite's file says what it times. With a benchmark's name, only that one is run.
import ./calls
import ./daily_changes
import ./follow_up
import ./many_suppliers
import ./reading
import ./repeats
import ./review
import ./shared_parts
import ./timing { BadArguments, Filter }

type Suite =
  | calls
  | review
  | follow_up
  | many_suppliers
  | reading
  | shared_parts
  | repeats
  | daily_changes

fn main() {
  words: List<Text> = Env.args().map(argument => argument.utf8_lossy())
  suite = Suite.from_name(words.first() else "") else fail BadArguments {}
  filter = Filter { only: words.get(1) }
  match suite {
    :calls => calls.run(filter)
    :review => review.run(words[1..])
    :follow_up => follow_up.run(filter)
    :many_suppliers => many_suppliers.run(words[1..])
    :reading => reading.run(filter)
    :shared_parts => shared_parts.run(filter)
    :repeats => repeats.run(filter)
    :daily_changes => daily_changes.run(filter)
  }
}
