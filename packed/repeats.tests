test "the repeats are those that a search of the earlier keys finds" (
  numbers: List<u8>,
  factor: u64,
) {
  keys = numbers.map(number => u64(number % 32) *% factor)
  expected = List.filled_by(keys.size, at => at).filter(at => keys[..at].has(keys[at]))
  expect repeated(keys.size, at => keys[at]) == expected
}

test "an item that one earlier item refuses is offered to the next" {
  var finder = Finder.new(), pairs = List<(Int, Int)>()
  finder.gather(5, _ => 7, [0])
  finder.match_up((earlier, later) => {
    if earlier % 2 == later % 2 { pairs.push((earlier, later)) }
    earlier % 2 == later % 2
  })

  expect pairs == [(0, 2), (1, 3), (0, 4)]
}
