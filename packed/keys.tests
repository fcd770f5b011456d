import random

test "keys that are brought up to date are those that the new mask would get" {
  sizes: List<Int> = each([5, 70, 9], [40, 30, 80, 12], [300, 65, 3], [3, 600, 7])
  layout = (Layout.of(sizes) else panic("too many parts")).for_vectors()
  var rng = random.new(1), masks = Cover(layout.width(), is_separate: false)
  for _ in 0..100 { masks.push(layout.everything.map(bits => bits & rng.next())) }

  var keys = Keys(layout, masks), changed = Cover(layout.width(), is_separate: false)
  for at in 0..masks.size {
    var mask = copy masks.mask(at)
    field_at = at % sizes.size
    before = hash_of_field(layout, field_at, mask)
    layout.fields[field_at].fill(edit mask)
    keys.update(at, field_at, hash_of_field(layout, field_at, mask) -% before)
    changed.push(mask)
  }

  expected = Keys(layout, changed)
  for field_at in 0..sizes.size {
    expect keys.of_field(field_at, masks.size) == expected.of_field(field_at, masks.size)
  }
}
