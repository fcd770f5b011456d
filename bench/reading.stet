// Times breakdowns, pages and samples of two large results. With an argument, it only reads the one
// of that name.
import partmask { Group, Range }
import ./fasteners { group_of, halves, lengths }
import ./markets { Market }

fn main() {
  (few, many) = (Market(5, lines: 600), Market(24, lines: 600))
  run("gaps", few.gaps())
  run("not_single_sourced", many.wanted.subtract(many.single_sourced()))
}

fn run(name: Str, range: Range) {
  if not Env.args().all(arg => arg == name) { return }

  Console.print(name)
  timed("count", () => range.count())
  for names in ["a0", "a7", "a8", "a2", "a1 a2"] {
    timed("by {names}", () => range.breakdown(names.words().map(word => "{word}")).size)
  }

  timed("3 lengths", () => range.breakdown_by_groups([("a2", lengths())]).size)
  timed(
    "scattered",
    () => range.breakdown_by_groups([("a1", by_last_digit(30)), ("a2", by_last_digit(80))]).size,
  )
  timed("all halves", () => range.breakdown_by_groups(halves()).size)

  timed("first page", () => range.page(0, 100).size)
  timed("late page", () => range.page(3_000_000_000, 100).size)
  for limit in [100, 1000] { timed("sample", () => range.sample(limit, seed: 1).size) }
}

fn by_last_digit(options: Size) -> List<Group> {
  List.filled_by(10, digit => group_of("ends in {digit}", digit, options, step: 10))
}

fn timed<E>(name: Str, question: fn() -> i128 fails E) fails E {
  start = Clock.monotonic()
  answer = question()
  ms = (Clock.monotonic() - start).float_seconds() * 1000.0
  Console.print("  {name.pad_end(12)} {ms.to_fixed(1).pad_start(9)} ms  {answer}")
  _ = Stdout.flush()
}
