import /short

test "a copy of any size moves its bytes, and touches no others" {
  size = each(0..short.max_size + 10)
  bytes = List.filled_by(size, at => u8(at + 1))
  var fast = List.filled(size + 2, u8(0)), plain = copy fast
  short.copy_bytes(edit fast[1..size + 1], bytes)
  plain[1..size + 1].copy_from(bytes)
  expect fast == plain
}
