// Divides masks into shards by their options in one field, so that masks of different shards have
// no option in common there. Each shard is then a small job that any core can do.

import ./cover { Cover, Listing }
import ./layout { Field, Layout }

// A smaller shard costs more to set up than it saves.
const fewest_masks = 12

// How many masks of each listing are looked at to choose the field.
const sample_size = 16

// A shard has a run of the field's options.
pub type Shards {
  pub readonly field_at: Size,
  pub readonly count: Size,
  field: Field,
  shard_of_option: List<u32>,
}

pub fn Shards.new(layout: Layout, listings: [Listing]) -> Shards {
  if listings.sum(listing => listing.size()) < 2 * fewest_masks {
    return Shards { field_at: 0, count: 1, field: layout.fields[0], shard_of_option: [] }
  }

  field_at = narrowest_field(layout, listings)
  field = layout.fields[field_at]

  // For each option, the number of masks that start with it, and the last option of any of them.
  var starting = List.filled(field.size, 0), reach = List.filled(field.size, 0), left = 0
  for listing in listings {
    for block in listing.blocks {
      left += block.size
      for at in 0..block.size {
        first = field.first_option(block.mask(at))
        starting[first] += 1
        reach[first] = max(reach[first], field.last_option(block.mask(at)))
      }
    }
  }

  var shard_of_option = List.filled(field.size, u32(0)), shard = 0, in_shard = 0, reached = 0
  for option in 0..field.size {
    if option > reached and in_shard >= fewest_masks and left >= fewest_masks {
      (shard, in_shard) = (shard + 1, 0)
    }

    shard_of_option[option] = u32(shard)
    in_shard += starting[option]
    left -= starting[option]
    reached = max(reached, reach[option])
  }

  Shards { field_at, count: shard + 1, field, shard_of_option }
}

// The masks of each shard, in their order. The listing has to be one that the shards were made for.
pub fn Shards.split(self, layout: Layout, listing: Listing) -> List<Cover> {
  if @count == 1 {
    var all = Cover(layout.width(), listing.is_separate)
    all.reserve(listing.size())
    for block in listing.blocks { all.extend(block.value) }
    return [all]
  }

  var sizes = List.filled(@count, 0)
  for block in listing.blocks {
    for at in 0..block.size {
      shard = @shard_of(block.mask(at))
      if @shard_of_option[@field.last_option(block.mask(at))] != shard {
        panic("a mask's options are all in one shard")
      }

      sizes[shard] += 1
    }
  }

  var covers = List.filled(@count, Cover(layout.width(), listing.is_separate))
  for at, size in sizes { covers[at].reserve(size) }
  for block in listing.blocks {
    for at in 0..block.size { covers[@shard_of(block.mask(at))].push(block.mask(at)) }
  }

  covers
}

inline fn Shards.shard_of(self, mask: [u64]) -> Int { @shard_of_option[@field.first_option(mask)] }

// The field where the masks stretch over the smallest share of the options. Each listing has the
// same say, since a few broad masks can keep many narrow ones in one shard.
fn narrowest_field(layout: Layout, listings: [Listing]) -> Size {
  var shares = List.filled(layout.fields.size, 0.0)
  for listing in listings {
    block = listing.blocks.max_by(block => block.size) else continue
    sampled = min(block.size, sample_size)
    for at, field in layout.fields {
      var options = 0
      for step in 0..sampled {
        mask = block.mask(step * block.size / sampled)
        options += field.last_option(mask) - field.first_option(mask) + 1
      }

      shares[at] += F64(options) / F64(field.size * sampled)
    }
  }

  shares.find_min_by(share => share) else panic("a layout has a field")
}
