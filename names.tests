fn table_of(names: [Text]) -> Names {
  var table = Names(names.size)
  for name in names { _ = table.add(0, name) }
  table
}

fn marked(options: Names, option: Text) -> u64? {
  var mask = [u64(0)]
  is_usual = mark_usual(table_of(["size"]), options, [("size", [option])], edit mask)
  if is_usual { mask[0] } else { none }
}

test "names of any size are told apart by any one byte" {
  size = each(0..40)
  plain = "a".repeat(size)
  variants = List.filled_by(size, at => "{plain[..at]}b{plain[at + 1..]}")
  (all, only) = (table_of(variants + [plain]), table_of([plain]))
  expect all.number_of(0, plain) == size
  expect all.number_of(1, plain) is none
  expect all.number_of(0, plain + "a") is none and marked(all, plain + "a") is none
  for at, variant in variants {
    expect all.number_of(0, variant) == at
    expect marked(all, variant) == if size <= short { u64(1) << at } else { none }
    expect only.number_of(0, variant) is none and marked(only, variant) is none
  }
}

test "a name is found where a search of the list finds it" (names: List<Text>, other: Text) {
  (table, distinct) = (table_of(names), Set.of(names).keys())
  for name in names + [other] { expect table.number_of(0, name) == distinct.find(name) }
}
