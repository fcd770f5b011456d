import ./samples { bolts, numbered }

test "the first examples come from different families" {
  catalog = bolts()
  range =
    catalog.range([catalog.family([("thread", ["M6"])]), catalog.family([("finish", ["black"])])])
  expect range.examples(3) == [["M6", "8", "plain"], ["M3", "8", "black"], ["M6", "8", "zinc"]]
  expect range.examples(0).is_empty()
  expect range.examples(1 << 56).size == 72
}

test "examples of a trillion parts don't wait for the rest" {
  examples = numbered([1000, 1000, 1000, 1000]).everything().to_range().examples(2)
  expect examples == [["0", "0", "0", "0"], ["0", "0", "0", "1"]]
}
