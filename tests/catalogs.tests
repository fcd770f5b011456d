import partmask { Attribute, BadCatalog, BadChoice, Catalog }
import ./samples { bolts, numbered }

test "a catalog that's empty, ambiguous or too large to count is refused" {
  finish = Attribute { name: "finish", options: ["zinc"] }
  expect Catalog.new([]) fails :no_attributes
  expect Catalog.new([finish, finish]) fails :repeated_attribute("finish")
  expect Catalog.new([Attribute { ..finish, options: [] }]) fails :no_options("finish")
  expect Catalog.new([Attribute { ..finish, options: ["a", "b", "a"] }]) fails :repeated_option(
    "finish",
    "a",
  )
  expect numbered(List.filled(39, 10)) fails :too_many_parts
  expect "{numbered(List.filled(38, 10)).everything().count()}" == "1" + "0".repeat(38)
}

test "a mistake in a family or a part is refused" {
  catalog = bolts()
  expect catalog.family([("head", ["hex"])]) fails :unknown_attribute("head")
  expect catalog.family([("thread", ["m6"])]) fails :unknown_option("thread", "m6")
  expect catalog.family([("thread", [])]) fails :no_options("thread")
  expect catalog.family([
    ("thread", ["M6"]),
    ("length", []),
    ("finish", ["zinc"]),
  ]) fails :no_options("length")
  expect catalog.family([("thread", ["M6"]), ("thread", ["M8"])]) fails :repeated_attribute(
    "thread"
  )
  expect catalog.everything().has(["M6", "20"]) fails :wrong_size(3, 2)
  expect catalog.everything().has(["M6", "21", "zinc"]) fails :unknown_option("length", "21")
}

expect "{BadChoice.unknown_option("thread", "M7")}" == "thread has no option named M7"
expect "{BadCatalog.repeated_option("thread", "M6")}" == "thread has two options named M6"

fn with_options(options: List<Text>) -> Catalog {
  Catalog.new([Attribute { name: "size", options }])
}

test "catalogs match only if their bits mean the same" {
  expect bolts().matches(bolts())
  expect not with_options(["a", "b"]).matches(with_options(["b", "a"]))
  expect not with_options(["ab", "c"]).matches(with_options(["a", "bc"]))
}

test "a list of lines is refused for its first mistake" {
  var lines: List<List<(Text, List<Text>)>> = List.filled(500, [("finish", ["zinc"])])
  expect bolts().range_of(lines).count() == 54 and bolts().range_of([]).is_empty()

  lines[200] = [("thread", ["M7"])]
  lines[400] = [("head", ["hex"])]
  expect bolts().range_of(lines) fails :unknown_option("thread", "M7")
}
