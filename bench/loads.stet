// Made-up suppliers, which are the same on every run.
import partmask { Attribute, Catalog, Range }
import random
import ./fasteners
import ./numbering { numbered }

// How a family's options are drawn.
pub type Shape =
  | product_line            // One kind of part, in a run of the options of each other attribute.
  | scattered(share: F64)   // This share of each attribute's options, picked at random.
  | rule(attributes: Size)  // Half the options of a few attributes, and all those of the rest.

pub data Load {
  name: Text,
  sizes: List<Int>,
  shape: Shape,
  families: Size,
  can_subtract: Bool = true,  // This is false if the result could fill the memory.
}

pub fn all() -> List<Load> {
  tens = List.filled(10, 10)
  [
    Load { name: "lines-100", sizes: fasteners.sizes, shape: :product_line, families: 100 },
    Load { name: "lines-1000", sizes: fasteners.sizes, shape: :product_line, families: 1000 },
    Load { name: "lines-3000", sizes: fasteners.sizes, shape: :product_line, families: 3000 },
    Load {
      name: "single-parts",
      sizes: fasteners.sizes,
      shape: :scattered(0.0),
      families: 1_000_000,
    },
    Load { name: "sparse", sizes: tens, shape: :scattered(0.3), families: 2000 },
    Load { name: "half", sizes: tens, shape: :scattered(0.5), families: 200, can_subtract: false },
    Load { name: "dense", sizes: tens, shape: :scattered(0.8), families: 30, can_subtract: false },
    Load { name: "flat", sizes: [100, 100, 100], shape: :scattered(0.3), families: 300 },
    Load { name: "rules", sizes: List.filled(32, 2), shape: :rule(3), families: 60 },
    Load {
      name: "loose-rules",
      sizes: List.filled(50, 4),
      shape: :rule(2),
      families: 35,
      can_subtract: false,
    },
  ]
}

pub fn Load.suppliers(self) -> (Range, Range) {
  catalog = numbered(@sizes)
  var rng = random.new(1)
  (supplier(catalog, self, edit rng), supplier(catalog, self, edit rng))
}

fn supplier(catalog: Catalog, load: Load, edit rng: random.Rng) -> Range {
  catalog.range(List.filled_by(load.families, _ => {
    catalog.family(choices(catalog.attributes(), load.shape, edit rng))
  }))
}

fn choices(
  attributes: [Attribute],
  shape: Shape,
  edit rng: random.Rng,
) -> List<(Text, List<Text>)> {
  match shape {
    :product_line => List.filled_by(attributes.size, at => {
      options = attributes[at].options
      length = if at == 0 { 1 } else { rng.between(1, options.size) }
      from = rng.between(0, options.size - length)
      (attributes[at].name, copy options[from..from + length])
    })
    :scattered(share) => attributes.map(attribute => some_of(attribute, share, edit rng))
    :rule(count) =>
      rng.sample(attributes, count).map(attribute => some_of(attribute, 0.5, edit rng))
  }
}

fn some_of(attribute: Attribute, share: F64, edit rng: random.Rng) -> (Text, List<Text>) {
  size = attribute.options.size
  (
    attribute.name,
    rng.sample(attribute.options, (share * F64(size)).round().to_int_clamped(1, size)),
  )
}
