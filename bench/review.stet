// Times a buyer's review of five suppliers of fasteners, from the names to the report. Each time is
// the median of the rounds. The arguments are the number of rounds, and by_family or by_list.
import ./buyer { Naming, Paperwork, Stopwatch }

data UnknownNaming {}

fn main() {
  rounds = Env.args().first()?.to_int() else 100
  naming = Naming.from_name(Env.args().get(1) else "by_family") else fail UnknownNaming {}
  paperwork = Paperwork.new(lines: 600, wanted: 200, stocked: 300_000)
  var watch = Stopwatch {}, report = ""
  for _ in 0..rounds {
    start = Clock.monotonic()
    report = buyer.review(paperwork, naming, edit watch)
    watch.note("a round", start)
  }

  Console.print(report)
  for step, times in watch.spent { Console.print(row(step, times.sorted()[times.size / 2])) }
}

fn row(step: Str, spent: Duration) -> Text {
  "{step.pad_end(20)} {(spent.float_seconds() * 1000.0).to_fixed(2).pad_start(9)} ms"
}
