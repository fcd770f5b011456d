// Runs the buyer's review at its full size, on real threads. The answers are those of the package
// before it was tuned, which had no vectors, shards or threads.
import ../bench/buyer { Naming, Paperwork, Stopwatch }

data WrongReport { naming: Naming, report: Text }

const expected = """
  sold by each: [16587456527, 13226048588, 15685829707, 19197423301, 17042583901]
  wanted: 4073438958
  stocked: 299999
  sold by any: 64753836377
  wanted and lacking: [3504407945, 3658915471, 3665252816, 3497231240, 3584272321]
  stocked and lacking: [271982, 277602, 273439, 267486, 271102]
  shared by 0 and those before: []
  shared by 1 and those before: [1592014758]
  shared by 2 and those before: [1972825074, 1401580278]
  shared by 3 and those before: [2437856760, 1829082413, 2093870516]
  shared by 4 and those before: [2099460953, 1598716580, 1915800940, 2578348316]
  gaps: 2190845724
  sole sources: [10003381216, 8027693629, 9727362101, 11930861484, 10397341345]
  examples: 1000 [1000, 1000, 1000, 1000, 1000]
  """

fn main() {
  paperwork = Paperwork.new(lines: 600, wanted: 200, stocked: 300_000)
  for naming in Naming.all {
    var watch = Stopwatch {}
    report = buyer.review(paperwork, naming, edit watch)
    if report != expected { fail WrongReport { naming, report } }
  }
}
