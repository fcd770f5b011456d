import sim
import ../bench/numbering { numbered }
import ./helpers { panics, spec_bolts }

test "a family is a few words, with a bit for each option" {
  catalog = spec_bolts()
  family = catalog.family([("finish", ["zinc"]), ("thread", ["M8", "M6", "M8"])])
  expect family.words == [0b010_111111111_011000]
  expect family.count() == 18
  expect family.has(["M6", "20", "zinc"]) and not family.has(["M6", "20", "black"])
  expect catalog.family(family.choices()) == family
  expect "{family}" == "thread=M6|M8, finish=zinc"
  expect "{catalog.everything()}" == "any part"
}

test "families intersect only if they share an option of every attribute" {
  catalog = spec_bolts()
  small = catalog.family([("thread", ["M3", "M4"]), ("finish", ["plain", "zinc"])])
  coated = catalog.family([("thread", ["M4", "M5"]), ("finish", ["zinc", "black"])])
  both = catalog.family([("thread", ["M4"]), ("finish", ["zinc"])])
  expect small.intersect(coated) == both
  expect small.covers(both) and not both.covers(small)
  expect small.intersect(catalog.family([("finish", ["black"])])) is none
}

test "families are merged only if that adds no part" {
  catalog = spec_bolts()
  m6_zinc = catalog.family([("thread", ["M6"]), ("finish", ["zinc"])])
  m8_zinc = catalog.family([("thread", ["M8"]), ("finish", ["zinc"])])
  m8_black = catalog.family([("thread", ["M8"]), ("finish", ["black"])])
  expect m6_zinc.merge(m8_zinc) == catalog.family([("thread", ["M6", "M8"]), ("finish", ["zinc"])])
  expect m6_zinc.merge(catalog.everything()) == catalog.everything()
  expect m6_zinc.merge(m6_zinc) == m6_zinc
  expect m6_zinc.merge(m8_black) is none  // That would add M6 in black.
}

test "families of different catalogs can't be combined, even if their words line up" {
  sim.allow_panics(4)
  (ours, theirs) = (spec_bolts().everything(), numbered([6, 9, 3]).everything())
  expect panics(() => { _ = ours.intersect(theirs) })
  expect panics(() => { _ = ours.merge(theirs) })
  expect panics(() => { _ = ours.covers(theirs) })
  expect panics(() => { _ = ours.subtract(theirs) })
}

test "attributes can be named in any order, but only once" {
  catalog = numbered([3, 70, 3])
  order = [each(0..3), each(0..3), each(0..3)]
  choices: List<(Text, List<Text>)> = order.map(at => ("a{at}", List.filled(1, "{at}")))
  if Set.of(order).size == 3 {
    expect catalog.family(choices).to_range().examples(2) == [["0", "1", "2"]]
  } else {
    expect catalog.family(choices) fails :repeated_attribute(_)
  }
}
