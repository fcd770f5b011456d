// A buyer compares three suppliers of bolts with what the distributor wants to stock.
import partmask { Attribute, Catalog, Range }

data Supplier { name: Text, range: Range }

fn main() {
  bolts = Catalog([
    Attribute { name: "thread", options: ["M3", "M4", "M5", "M6", "M8", "M10"] },
    Attribute { name: "length", options: ["8", "10", "12", "16", "20", "25", "30", "40", "50"] },
    Attribute { name: "finish", options: ["plain", "zinc", "black"] },
  ])

  wanted = bolts.everything().to_range()
  suppliers = suppliers_of(bolts)
  for supplier in suppliers {
    Console.print("{supplier.name} sells {supplier.range.count()} of the {wanted.count()} bolts")
  }

  ranges = suppliers.map(supplier => supplier.range)
  report("Acme and Borel both sell", ranges[0].intersect(ranges[1]).separated())
  report("Nobody sells", wanted.subtract(bolts.union(ranges)))
  for at, sole in bolts.sole_sources(ranges) { report("Only {suppliers[at].name} sells", sole) }
}

fn suppliers_of(bolts: Catalog) -> List<Supplier> {
  acme = [
    bolts.family([("thread", ["M3", "M4", "M5", "M6"]), ("finish", ["plain", "zinc"])]),
    bolts.family([("finish", ["zinc"])]),  // This overlaps the first.
  ]

  borel = [
    bolts.family([("thread", ["M6", "M8", "M10"]), ("length", ["20", "25", "30", "40", "50"])]),
  ]
  crane = [bolts.family([("length", ["8", "10", "12", "16", "20"]), ("finish", ["black"])])]
  [
    Supplier { name: "Acme", range: bolts.range(acme) },
    Supplier { name: "Borel", range: bolts.range(borel) },
    Supplier { name: "Crane", range: bolts.range(crane) },
  ]
}

fn report(title: Str, range: Range) {
  example = range.examples(1).first() else return Console.print("\n{title} none")
  Console.print("\n{title} {range.count()}, such as {example.join(" ")}:")
  for family in range.merged().families() { Console.print("  {family}") }
}
