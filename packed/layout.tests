fn laid_out(sizes: [Int]) -> Layout { Layout.of(sizes) else panic("too many parts") }

fn mask_of(layout: Layout, options: [List<Int>]) -> List<u64> {
  var mask = List.filled(layout.width(), u64(0))
  for at, field in layout.fields {
    for option in options[at] { field.add(edit mask, option) }
  }

  mask
}

test "fields are packed with no gaps" {
  bolts = laid_out([6, 9, 3])
  expect bolts.everything == [0b111_111111111_111111]
  expect bolts.tops == [0b100_100000000_100000]
  expect bolts.count(bolts.everything) == 162
  expect laid_out([60, 4]).everything == [u64.max_value()]
  expect laid_out([60, 5]).everything == [u64.max_value(), 1]
}

test "a layout is refused only if its parts can't be counted" {
  largest = laid_out(List.filled(126, 2))
  expect largest.count(largest.everything) == i128(1) << 126
  expect Layout.of(List.filled(127, 2)) is none
}

test "a field is tested alone, wherever it meets the ends of words" {
  (before, size) = (each(1, 62, 63, 64, 65), each(1, 2, 63, 64, 65, 130))
  layout = laid_out([before, size, 2])
  all_before = List.filled_by(before, option => option)
  for option in 0..size {
    a = mask_of(layout, [all_before, [option], [0, 1]])
    others = List.filled_by(size, other => other).filter(other => other != option)
    expect layout.fields[1].options(a) == [option]
    expect layout.overlap(a, mask_of(layout, [[0], [option], [1]]))
    expect not layout.overlap(a, mask_of(layout, [all_before, others, [0, 1]]))
    expect not layout.overlap(a, mask_of(layout, [all_before, [option], []]))
    expect layout.count(a) == before * 2
  }
}

test "a field keeps just the given options, wherever it meets the ends of words" {
  layout = laid_out([each(1, 62, 63, 64), 130, 2])
  var mask = mask_of(layout, [[0], [0, 1, 2, 64, 65, 128, 129], [1]])
  layout.fields[1].keep(edit mask, :listed([129, 0, 65, 70, 2]))
  expect mask == mask_of(layout, [[0], [0, 2, 65, 129], [1]])
  layout.fields[1].keep(edit mask, :run(2, 129))
  expect mask == mask_of(layout, [[0], [2, 65], [1]])
}

test "fields start at bytes, if they then fit in a vector" {
  bolts = laid_out([6, 9, 3]).for_vectors()
  expect bolts.everything == [0x07_01ff_3f, 0] and bolts.last_bytes == 0b1101
  expect bolts.bits_of_field_at(2) == [0x01ff_00, 0]
  expect laid_out([504, 8]).for_vectors().width() == 8
  expect not laid_out([504, 9]).for_vectors().is_for_vectors()
}

test "a family's mask has an option in every field, and no other bit" {
  bolts = laid_out([6, 9, 3])
  expect bolts.is_family([0b100_000000001_100000])
  expect not bolts.is_family([0b100_000000000_100000])
  expect not bolts.is_family([0b1_100_000000001_100000])
  expect not bolts.is_family([0b100_000000001_100000, 0])
}
