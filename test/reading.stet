// Reads what's wanted, less the sole sources of 24 suppliers, on real threads.
import ../bench/fasteners { group_of }
import ../bench/markets { Market }

data WrongAnswer { question: Text }

const count = 4_945_093_036

const by_ninth: List<i128> = [
  582_210_309, 622_455_283, 660_493_826, 658_141_158, 659_467_406, 645_981_159, 570_523_347,
  545_820_548,
]

fn main() {
  market = Market(24, lines: 600)
  left = market.wanted.subtract(market.single_sourced())

  kinds = left.breakdown(["a0"])
  check("rows by the first", kinds.size == 39 and kinds.sum(row => row.count) == count)
  check("option 0 of the first", kinds[0].options == ["0"] and kinds[0].count == 5_011_159)
  check("option 11 of the first", kinds[11].options == ["11"] and kinds[11].count == 547_595_493)
  check("rows by the ninth", left.breakdown(["a8"]).map(row => row.count) == by_ninth)

  lengths = left.breakdown(["a2"])
  check("rows by the third", lengths.size == 80 and lengths.sum(row => row.count) == count)

  boxed = left.breakdown_by_groups([("a8", [group_of("boxed", 0, 6)])])
  check(
    "rows by a group of the ninth",
    boxed.map(row => "{row.options.join(" ")}: {row.count}")
      == ["boxed: 3828749141", "6: 570523347", "7: 545820548"],
  )

  page = left.page(3_000_000_000, 100).map(part => part.join(" "))
  check("the page's size", page.size == 100)
  check("the page's start", page[0] == "28 2 79 11 6 0 7 0 7")
  check("the page's end", page[99] == "28 2 79 11 6 1 8 0 7")

  sample = left.sample(100, seed: 1)
  check("the sample's size", sample.size == 100 and Set.of(sample).size == 100)
  check("the sample", sample.all(part => market.wanted.has(part) and market.sellers(part) != 1))
}

fn check(question: Str, is_right: Bool) {
  if not is_right { fail WrongAnswer { question } }
}
