// Times a range that has a line added and one withdrawn on each day of two years.
import ./histories { History }
import ./timing { Filter }

pub fn run(filter: Filter) {
  filter.run("up_to_date", timer => timer.count_and_read(() => History(730).kept_up_to_date()))
}
