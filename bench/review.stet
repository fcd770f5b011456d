// Times a buyer's review of five suppliers of fasteners, from the names to the report. Each time is
// the median of the rounds.
import ./buyer { Naming, Paperwork, Stopwatch }
import ./timing { BadArguments, Timer }

// The arguments are the number of rounds, and by_family or by_list.
pub fn run(arguments: [Text]) {
  rounds = arguments.first()?.to_int() else 100
  naming = Naming.from_name(arguments.get(1) else "by_family") else fail BadArguments {}
  paperwork = Paperwork.new(lines: 600, wanted: 200, stocked: 300_000)
  var watch = Stopwatch {}, report = ""
  for _ in 0..rounds {
    start = Clock.monotonic()
    report = buyer.review(paperwork, naming, edit watch)
    watch.note("whole_round", start)
  }

  Console.print(report)
  timer = Timer { name: naming.name }
  for step, times in watch.spent { timer.print(step, times.sorted()[times.size / 2]) }
}
