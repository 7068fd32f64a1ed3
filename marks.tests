test "well-known bytes have their published marks" {
  expect mark_of(0x00) == best_effort
  expect mark_of(0x28) == 10  // AF11
  expect mark_of(0xb8) == 46  // EF
  expect mark_of(0xe0) == 56  // CS7
}

test "the congestion bits are the lowest two" {
  expect [0xb8, 0xb9, 0xba, 0xbb].map(byte => congestion_of(u8(byte))) == [0, 1, 2, 3]
}

test "a new mark leaves the congestion bits alone" {
  expect with_mark(0xbb, best_effort) == 0x03
  expect with_mark(0x01, 46) == 0xb9
  expect with_mark(0x02, 63) == 0xfe
}

expect Mark.of(63) == 63
expect Mark.of(64) is none
