// Times each call on made-up suppliers. With an argument, it only runs the load of that name.
import ./loads { Load }

fn main() {
  for load in loads.all() {
    if Env.args().all(arg => arg == load.name) { run(load) }
  }
}

fn run(load: Load) {
  (a, b) = load.suppliers()
  catalog = a.catalog
  Console.print(
    "{load.name}: {load.families} families each, of {catalog.everything().count()} parts"
  )
  timed("count", () => "{a.count()} parts")
  timed("count the rest", () => "{catalog.everything().to_range().count_outside(a)} parts")
  timed("examples", () => "{a.examples(1000).size} parts")
  timed("intersect", () => "{a.intersect(b).family_count()} families")
  timed("merged", () => "{a.merged().family_count()} families")
  if not load.can_subtract { return }

  timed("count_outside", () => "{a.count_outside(b)} parts")
  timed("intersect, count", () => "{a.intersect(b).count()} parts")
  timed("subtract", () => "{a.subtract(b).family_count()} families")
  timed("subtract, merged", () => "{a.subtract(b).merged().family_count()} families")
  timed(
    "sole_sources",
    () => "{catalog.sole_sources([a, b]).map(sole => sole.family_count())} families",
  )
}

fn timed(name: Str, call: fn() -> Text) {
  start = Clock.monotonic()
  answer = call()
  ms = (Clock.monotonic() - start).float_seconds() * 1000.0
  Console.print("  {name.pad_end(16)} {ms.to_fixed(1).pad_start(9)} ms  {answer}")
  _ = Stdout.flush()
}
