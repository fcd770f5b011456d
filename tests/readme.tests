// README.md's catalog of 36 bolts, and Acme's two families of them.
import partmask { Attribute, Catalog, Range }

pub fn bolts() -> Catalog {
  Catalog([
    Attribute { name: "thread", options: ["M4", "M6", "M8"] },
    Attribute { name: "length", options: ["10", "20", "30", "40"] },
    Attribute { name: "finish", options: ["plain", "zinc", "black"] },
  ])
}

pub fn acme() -> Range {
  bolts().range_of([[("thread", ["M4", "M6"])], [("length", ["10", "20"]), ("finish", ["zinc"])]])
}

pub fn zinc() -> Range { bolts().range_of([[("finish", ["zinc"])]]) }

pub fn gaps() -> Range { bolts().everything().to_range().subtract(acme()) }
