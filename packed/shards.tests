import random
import sim
import ../tests/helpers { panics }

test "masks of different shards share no option of the field" (seed: u64) {
  layout = Layout.of([5, 70, 9]) else panic("too many parts")
  var rng = random.new(seed), masks = Cover(layout.width(), is_separate: false)
  for _ in 0..rng.between(30, 60) {
    var mask = copy layout.everything
    layout.fields[1].remove(edit mask, layout.everything)
    first = rng.below(69)
    for option in first..=first + Int(rng.chance(0.3)) { layout.fields[1].add(edit mask, option) }
    masks.push(mask)
  }

  listing = Listing { blocks: [Frozen.of(masks)], is_separate: false }
  shards = Shards(layout, [listing])
  covers = shards.split(layout, listing)
  expect shards.field_at == 1
  expect covers.sum(cover => cover.size) == masks.size

  var owners = Map<Int, Int>()
  for shard, cover in covers {
    for at in 0..cover.size {
      for option in layout.fields[1].options(cover.mask(at)) {
        expect owners.get_or_insert(option, shard) == shard
      }
    }
  }
}

test "a mask that would be in two shards is refused" {
  sim.allow_panics(1)
  layout = Layout.of([30]) else panic("too many parts")
  var narrow = Cover(1, is_separate: true), broad = Cover(1, is_separate: true)
  for option in 0..30 { narrow.push([u64(1) << option]) }
  broad.push(layout.everything)

  shards = Shards(layout, [Listing { blocks: [Frozen.of(narrow)], is_separate: true }])
  other = Listing { blocks: [Frozen.of(broad)], is_separate: true }
  expect panics(() => { _ = shards.split(layout, other) })
}
