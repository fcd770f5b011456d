// Other tests never reach this with masks that differ, since their hashes would have to collide.
test "masks are compared in every bit that isn't ignored" {
  ignored = (Layout.of([2, 64]) else panic("too many parts")).fields[0]
  expect are_equal_outside(ignored, [0b0101, 1], [0b0110, 1])
  expect not are_equal_outside(ignored, [0b0101, 1], [0b1101, 1])
  expect not are_equal_outside(ignored, [0b0101, 3], [0b0101, 1])
}
