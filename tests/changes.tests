// Changes a range day after day. These tests would run past their limit on steps if its families
// piled up, or if each day went over all the earlier ones many times, so don't raise that.
import ../bench/fasteners { Market }
import ./readme
import ./samples { in_megabytes }

test "a later line brings back withdrawn parts" {
  bolts = readme.bolts()
  [zinc, m8, short] = [("finish", "zinc"), ("thread", "M8"), ("length", "10")].map(
    ((name, option)) => {
      bolts.family([("{name}", List.filled(1, "{option}"))]).to_range()
    }
  ) else panic("there are three")

  var sold = readme.acme().subtract(zinc)
  expect sold.count() == 16
  sold = sold.union(m8)
  expect sold.count() == 28
  sold = sold.subtract(short)
  expect sold.count() == 21
  sold = sold.union(zinc)
  expect sold.count() == 30
  expect sold.has(["M4", "10", "zinc"]) and not sold.has(["M4", "10", "plain"])
}

test "a range that's kept up to date for years is counted and read quickly" {
  (days, parts) = each((365, 15_393_743_777), (730, 24_035_633_199))
  in_megabytes(100, () => {
    sold = Market(days, lines: 1, withdrawn: 1).kept_up_to_date()
    expect sold.count() == parts
    expect Set.of(sold.examples(1000)).size == 1000
    expect (sold.page(0, 100) + sold.sample(100, seed: 1)).count(part => sold.has(part)) == 200
    if days == 730 {
      expect sold.breakdown(["a8"]).map(row => row.count) == [
        2_761_071_145, 2_767_483_992, 3_171_778_965, 3_075_300_322, 3_206_009_012, 3_304_817_872,
        3_034_196_639, 2_714_975_252,
      ]
    }
  })
}
