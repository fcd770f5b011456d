import partmask { Part }
import sim
import ./helpers { acme, acme_gaps, panics, readme_bolts, three_quarters }

fn shown(parts: [Part]) -> Text { parts.map(part => part.join(" ")).join(", ") }

test "a page has the parts from its position on, with options in the catalog's order" {
  expect shown(acme_gaps().page(3, 4)) == "M8 20 black, M8 30 plain, M8 30 zinc, M8 30 black"
}

test "a page stops at the end of the range" {
  expect shown(acme_gaps().page(8, 1_000_000_000_000)) == "M8 40 zinc, M8 40 black"
  expect shown(acme_gaps().page(9, i128.max_value())) == "M8 40 black"
  expect shown(acme().page(23, 5)) == "M6 40 black, M8 10 zinc, M8 20 zinc"
  expect acme_gaps().page(10, 5).is_empty()
  expect acme_gaps().page(i128.max_value(), i128.max_value()).is_empty()
  expect readme_bolts().range([]).page(0, 5).is_empty()
}

test "a page with a limit of 0 is empty" { expect acme_gaps().page(3, 0).is_empty() }

test "a negative position or limit is the caller's bug" {
  sim.allow_panics(1)
  (range, (position, limit)) =
    (each(acme(), readme_bolts().range([])), each((-1, 5), (-1, 0), (0, -1)))
  expect panics(() => { _ = range.page(position, limit) })
}

test "a position can be as large as any count" {
  (range, quarter) = (three_quarters(), i128(1) << 124)
  expect shown(range.page(2 * quarter, 1)) == "1 1" + " 0".repeat(124)
  expect shown(range.page(3 * quarter - 1, 5)) == "1" + " 1".repeat(125)
}
