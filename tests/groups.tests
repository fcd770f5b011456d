import partmask { BadChoice, BadGroup, Group, Range }
import ./helpers { acme, acme_gaps, names_of, readme_bolts, three_quarters }

const coated = Group { name: "coated", options: ["zinc", "black"] }
const long = Group { name: "long", options: ["40", "30"] }
const short = Group { name: "short", options: ["10", "20"] }

// The rows, or what's wrong.
fn shown(range: Range, attributes: [(Text, List<Group>)]) -> Text {
  rows = range.breakdown_by_groups(attributes) catch problem { return "{problem}" }
  rows.map(row => "{row.options.join(" ")} {row.count}").join(", ")
}

fn group(name: Str, options: [Text]) -> Group { Group { name, options } }

test "groups come first, as they're given, and then the options that are in none" {
  expect shown(acme(), [("finish", [coated])]) == "coated 18, plain 8"
  expect shown(acme(), [("length", [long, short]), ("thread", [])])
    == "long M4 6, long M6 6, short M4 6, short M6 6, short M8 2"
  expect shown(acme_gaps(), [("finish", [coated]), ("length", [long, short])])
    == "coated long 4, coated short 2, plain long 2, plain short 2"
  expect shown(acme(), [("length", [group("ends", ["40", "10"])])]) == "ends 13, 20 7, 30 6"
}

test "a group with no part has no row" {
  expect shown(acme_gaps(), [("thread", [group("small", ["M4", "M6"])])]) == "M8 10"
  expect readme_bolts().range([]).breakdown_by_groups([("finish", [coated])]).is_empty()
}

test "a group can be named after its own option, or anything of another attribute" {
  expect shown(acme(), [("thread", [group("M6", ["M6", "M8"])])]) == "M6 14, M4 12"
  expect shown(acme_gaps(), [
    ("thread", [group("M8", ["M8"])]),
    ("finish", [group("M8", ["zinc"])]),
  ]) == "M8 M8 2, M8 plain 4, M8 black 4"
}

test "naming an option twice in one group is harmless" {
  expect shown(acme(), [("finish", [group("coated", ["zinc", "black", "zinc"])])])
    == "coated 18, plain 8"
}

test "a row can stand for 2^126 combinations of options" {
  range = three_quarters()
  either: List<Group> = [group("either", ["0", "1"])]
  rows = range.breakdown_by_groups(names_of(range.catalog).map(name => (name, either)))
  expect rows.map(row => row.count) == [i128(3) << 124]
}

test "an unknown name, or a group with no options, fails as it does for a family" {
  range = each(acme(), readme_bolts().range([]))
  expect range.breakdown_by_groups([
    ("finish", [group("coated", ["Zinc"])]),
    ("head", []),
  ]) fails BadChoice.unknown_option("finish", "Zinc")
  expect range.breakdown_by_groups([("finish", [long])]) fails BadChoice.unknown_option(
    "finish",
    "40",
  )
  expect range.breakdown_by_groups([
    ("finish", [group(each("coated", "plain"), [])]),
  ]) fails BadChoice.no_options("finish")
  expect range.breakdown_by_groups([("head", [coated])]) fails BadChoice.unknown_attribute("head")
  expect range.breakdown_by_groups([
    ("length", [long]),
    ("length", [short]),
  ]) fails BadChoice.repeated_attribute("length")
}

test "a name that could be taken for another row's fails, even for an empty range" {
  range = each(acme(), readme_bolts().range([]))
  twice: List<Group> = [group("coated", ["zinc"]), group("coated", ["black"])]
  expect range.breakdown_by_groups([("finish", twice)]) fails BadGroup.repeated_group(
    "finish",
    "coated",
  )
  expect shown(range, [("finish", twice)]) == "finish has two groups named coated"

  plain = group("plain", ["zinc", "black"])
  groups: List<Group> = each([plain], [group("bare", ["plain"]), plain])
  expect range.breakdown_by_groups([("finish", groups)]) fails BadGroup.named_after_other_option(
    "finish",
    "plain",
  )
  expect shown(range, [("finish", groups)])
    == "the group plain is named after an option of finish that it doesn't have"
}

test "two groups that share an option fail, since a part can't be in two rows" {
  range = each(acme(), readme_bolts().range([]))
  groups: List<Group> = [short, long, group("longest", ["40"])]
  expect range.breakdown_by_groups([("length", groups)]) fails BadGroup.shared_option(
    "length",
    "40",
    "long",
    "longest",
  )
  expect shown(range, [("length", groups)]) == "the groups long and longest of length both have 40"
}

test "a group's options are checked first, then its name, and then whether it shares an option" {
  expect shown(acme(), [("finish", [group("plain", ["Zinc"])])])
    == "finish has no option named Zinc"
  expect shown(acme(), [("finish", [group("coated", ["zinc"]), group("coated", ["zinc"])])])
    == "finish has two groups named coated"
}
