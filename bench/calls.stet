// Times each call, on each load of two made-up suppliers.
import ./loads { Load }
import ./timing { Filter, Timer }

pub fn run(filter: Filter) {
  for load in loads.all() { filter.run(load.name, timer => time_calls(timer, load)) }
}

fn time_calls(timer: Timer, load: Load) {
  (a, b) = load.suppliers()
  catalog = a.catalog
  timer.time("count", () => "{a.count()} parts")
  timer.time("count_the_rest", () => "{catalog.everything().to_range().count_outside(a)} parts")
  timer.time("examples", () => "{a.examples(1000).size} parts")
  timer.time("intersect", () => "{a.intersect(b).family_count()} families")
  timer.time("merged", () => "{a.merged().family_count()} families")
  if not load.can_subtract { return }

  timer.time("count_outside", () => "{a.count_outside(b)} parts")
  timer.time("intersect_count", () => "{a.intersect(b).count()} parts")
  timer.time("subtract", () => "{a.subtract(b).family_count()} families")
  timer.time("subtract_merged", () => "{a.subtract(b).merged().family_count()} families")
  timer.time("sole_sources", () => {
    "{catalog.sole_sources([a, b]).map(sole => sole.family_count())} families"
  })
}
