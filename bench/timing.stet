// Chooses which benchmarks to run, times their questions, and prints a line for each.
//
// A line has the benchmark's name, the question, its time in ms, and its answer. Names and
// questions have no spaces, so that a script can find the columns.
import partmask { Range }

pub data BadArguments {}

BadArguments is Shown {
  fn text(self) -> Text { "see bench/main.stet for the arguments" }
}

// Runs only the benchmark of that name, or else all of them.
pub data Filter { only: Text? }

// Prints the lines of one benchmark.
pub data Timer { name: Text }

pub fn Filter.run<E>(self, name: Str, benchmark: fn(Timer) fails E) fails E {
  if @only is none or @only == name { benchmark(Timer { name }) }
}

pub fn Timer.time<T: Owned + Shown, E>(self, question: Str, ask: fn() -> T fails E) fails E {
  start = Clock.monotonic()
  answer = ask()
  @print(question, Clock.monotonic() - start, "{answer}")
}

// Times making a range and counting it, and returns it for further questions.
pub fn Timer.count<E>(self, make: fn() -> Range fails E) -> Range fails E {
  start = Clock.monotonic()
  range = make()
  parts = range.count()
  @print("count", Clock.monotonic() - start, "{parts}")
  range
}

// The same, and then times each way of reading the range. It needs an attribute named a2.
pub fn Timer.count_and_read<E>(self, make: fn() -> Range fails E) {
  range = @count(make)
  @time("examples", () => range.examples(1000).size)
  @time("page", () => range.page(0, 100).size)
  @time("sample", () => range.sample(100, seed: 1).size)
  @time("breakdown", () => range.breakdown(["a2"]).sum(row => row.count))
}

pub fn Timer.print(self, question: Str, spent: Duration, answer: Str = "") {
  ms = (spent.float_seconds() * 1000.0).to_fixed(2)
  Console.print(
    "{@name.pad_end(24)} {question.pad_end(18)} {ms.pad_start(9)} ms  {answer}".trim_end()
  )
  _ = Stdout.flush()
}
