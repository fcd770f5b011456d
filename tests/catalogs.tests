import partmask { Attribute, BadCatalog, BadChoice, Catalog }
import ../bench/numbering { numbered }
import ./helpers { acme, readme_bolts, spec_bolts }

test "a catalog that's empty, ambiguous or too large to count is refused" {
  finish = Attribute { name: "finish", options: ["zinc"] }
  expect Catalog.new([]) fails :no_attributes
  expect Catalog.new([finish, finish]) fails :repeated_attribute("finish")
  expect Catalog.new([Attribute { ..finish, options: [] }]) fails :no_options("finish")
  expect Catalog.new([Attribute { ..finish, options: ["a", "b", "a"] }]) fails :repeated_option(
    "finish",
    "a",
  )
  expect numbered(List.filled(39, 10)) fails :too_many_parts
  expect "{numbered(List.filled(38, 10)).everything().count()}" == "1" + "0".repeat(38)
}

test "a mistake in a family or a part is refused" {
  catalog = spec_bolts()
  expect catalog.family([("head", ["hex"])]) fails :unknown_attribute("head")
  expect catalog.family([("thread", ["m6"])]) fails :unknown_option("thread", "m6")
  expect catalog.family([("thread", [])]) fails :no_options("thread")
  expect catalog.family([
    ("thread", ["M6"]),
    ("length", []),
    ("finish", ["zinc"]),
  ]) fails :no_options("length")
  expect catalog.family([("thread", ["M6"]), ("thread", ["M8"])]) fails :repeated_attribute(
    "thread"
  )
  expect catalog.everything().has(["M6", "20"]) fails :wrong_size(3, 2)
  expect catalog.everything().has(["M6", "21", "zinc"]) fails :unknown_option("length", "21")
}

expect "{BadChoice.unknown_option("thread", "M7")}" == "thread has no option named M7"
expect "{BadCatalog.repeated_option("thread", "M6")}" == "thread has two options named M6"

// Why the call fails, as a person would read it.
fn complaint<T: Owned, E: Shown>(call: fn() -> T fails E) -> Text {
  _ = call() catch problem { return "{problem}" }
  panic("the call should fail")
}

test "a refused catalog says what's wrong with it" {
  finish = Attribute { name: "finish", options: ["zinc"] }
  expect complaint(() => Catalog([])) == "a catalog needs at least one attribute"
  expect complaint(() => Catalog([Attribute { ..finish, options: [] }])) == "finish has no options"
  expect complaint(() => Catalog([finish, finish])) == "two attributes are named finish"
  expect complaint(() => numbered(List.filled(127, 2)))
    == "the catalog has 2^127 parts or more, which a count can't hold"
}

test "a refused family says what's wrong with it" {
  catalog = readme_bolts()
  expect complaint(() => catalog.family([("head", ["hex"])]))
    == "the catalog has no attribute named head"
  expect complaint(() => catalog.family([("thread", ["M6"]), ("thread", ["M8"])]))
    == "thread is given twice"
  expect complaint(() => catalog.family([("thread", [])])) == "no option of thread is chosen"
}

test "asking about a part that the catalog lacks says what's wrong, even of an empty range" {
  range = each(acme(), readme_bolts().range([]))
  expect complaint(() => range.has(["M6", "20"]))
    == "a part has one option for each attribute, so 3 and not 2"
  expect complaint(() => range.has(["M6", "25", "zinc"])) == "length has no option named 25"
}

fn with_options(options: List<Text>) -> Catalog {
  Catalog.new([Attribute { name: "size", options }])
}

test "catalogs match only if their bits mean the same" {
  expect spec_bolts().matches(spec_bolts())
  expect not with_options(["a", "b"]).matches(with_options(["b", "a"]))
  expect not with_options(["ab", "c"]).matches(with_options(["a", "bc"]))
}

test "a list of lines is refused for its first mistake" {
  var lines: List<List<(Text, List<Text>)>> = List.filled(500, [("finish", ["zinc"])])
  expect spec_bolts().range_of(lines).count() == 54 and spec_bolts().range_of([]).is_empty()

  lines[200] = [("thread", ["M7"])]
  lines[400] = [("head", ["hex"])]
  expect spec_bolts().range_of(lines) fails :unknown_option("thread", "M7")
}
