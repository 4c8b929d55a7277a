import /short

test "a copy of any size moves its bytes, and touches no others" {
  size = each(0..short.max_size + 10)
  bytes = List.filled_by(size, at => u8(at + 1))
  var fast = List.filled(size + 2, u8(0)), plain = copy fast
  short.copy_bytes(edit fast[1..size + 1], bytes)
  plain[1..size + 1].copy_from(bytes)
  expect fast == plain
}

test "a line break is noticed at any place, and no other byte is taken for one" {
  size = each(0..short.max_size + 10)
  var into = List.filled(size, u8(0))
  for filler in [u8(0), 1, 9, 11, 'a', 0x8a, 0x8b, 0xff] {
    var bytes = List.filled(size, filler)
    expect not short.copy_text(edit into, bytes) and into == bytes
    for at in 0..size {
      bytes[at] = '\n'
      expect short.copy_text(edit into, bytes) and into == bytes
      bytes[at] = filler
    }
  }
}

test "copying text agrees with a plain copy and a plain search" (bytes: List<u8>) {
  var into = List.filled(bytes.size, u8(0))
  expect short.copy_text(edit into, bytes) == bytes.has('\n') and into == bytes
}

test "extend_until stops after the first delimiter, wherever it is" {
  at = each(0..short.span_size)
  var span = List.filled_by(short.span_size, k => u8(k + 11)), into = copy "before".bytes
  expect short.extend_until(edit into, span, '\n') is none and into == "before"
  for later in [at, at + 1, at + 64] {
    if later < span.size { span[later] = '\n' }
    into.truncate(6)
    expect short.extend_until(edit into, span, '\n') == at + 1
    expect into == concat(["before", span[..at + 1]])
  }
}
