// Times breakdowns, pages and samples of two large results. With an argument, it only reads the one
// of that name.
import partmask { Range }
import ./fasteners { Market }

fn main() {
  (few, many) = (Market(5, lines: 600), Market(24, lines: 600))
  run("gaps", few.gaps())
  run("not_single_sourced", many.wanted.subtract(many.single_sourced()))
}

fn run(name: Str, range: Range) {
  if not Env.args().all(arg => arg == name) { return }

  Console.print(name)
  timed("count", () => range.count())
  for names in ["a0", "a7", "a8", "a2", "a1 a2"] {
    timed("by {names}", () => range.breakdown(names.words().map(word => "{word}")).size)
  }

  timed("first page", () => range.page(0, 100).size)
  timed("late page", () => range.page(3_000_000_000, 100).size)
  for limit in [100, 1000] { timed("sample", () => range.sample(limit, seed: 1).size) }
}

fn timed<E>(name: Str, question: fn() -> i128 fails E) fails E {
  start = Clock.monotonic()
  answer = question()
  ms = (Clock.monotonic() - start).float_seconds() * 1000.0
  Console.print("  {name.pad_end(12)} {ms.to_fixed(1).pad_start(9)} ms  {answer}")
  _ = Stdout.flush()
}
