import seekbuf { Error }
import ./helpers { open_file, read_up_to }

test "pushed bytes are read first, the latest push before the others" {
  var stream = open_file("abcdef", each(1..8))
  expect read_up_to(edit stream, 4) == "abcd"
  stream.unread_byte('d')
  stream.unread("XY")
  stream.unread_byte('Z')
  expect stream.position() == 0
  expect read_up_to(edit stream, 9) == "ZXYdef"
  expect stream.position() == 6
}

test "pushed bytes never reach the file, even between two writes" {
  var stream = open_file("abcd", 8)
  stream.write("1")
  expect read_up_to(edit stream, 2) == "bc"
  stream.unread("XY")
  expect read_up_to(edit stream, 2) == "XY"
  stream.write("2")
  stream.flush()
  expect stream.device().inner.bytes == "1bc2"
}

test "a seek forgets pushed bytes, unless it fails" {
  var stream = open_file("abc", 8)
  stream.seek(2)
  stream.unread_byte('X')
  expect stream.seek(-1) fails Error { .. }
  expect stream.peek_byte() == 'X'
  stream.seek_by(0)
  expect stream.read_byte() == 'b'
}

test "a write goes where the pushed bytes began, and forgets them" {
  var stream = open_file("abcd", each(1..6))
  expect read_up_to(edit stream, 3) == "abc"
  stream.unread("XY")
  stream.write("1")
  expect read_up_to(edit stream, 9) == "cd"
  stream.flush()
  expect stream.device().inner.bytes == "a1cd"
}

test "bytes that are pushed before the start can be read, but not written over" {
  var stream = open_file("ab", 4)
  stream.unread("XY")
  expect stream.position() == -2
  expect stream.write("1") fails Error { fault: :out_of_range, transferred: 0 }
  expect read_up_to(edit stream, 9) == "XYab"
}

test "the device is only called once the pushed bytes have been read" {
  var stream = open_file("", 8192)
  stream.unread("abc\n")
  expect stream.position() == -4
  for byte in "abc\n".bytes { expect stream.read_byte() == byte }
  expect stream.device().calls.is_empty() and stream.position() == 0
  expect stream.read_byte() is none
  expect stream.device().calls == [:read(0, 8192)]
}

test "there's no limit on pushing back" {
  var stream = open_file("", 2)
  for n in 0..50_000 { stream.unread_byte(u8(n % 251)) }
  expect read_up_to(edit stream, 60_000) == List.filled_by(50_000, i => u8((49_999 - i) % 251))
}

test "a peek may be larger than the buffer or the file, and moves nothing" {
  var stream = open_file("abcdefg", each(1..10)), into = [u8(0); 9]
  expect stream.read_byte() == 'a'
  expect stream.peek(edit into) == 6 and into[..6] == "bcdefg"
  expect stream.peek_byte() == 'b' and stream.position() == 1
  expect read_up_to(edit stream, 9) == "bcdefg"
  expect stream.peek_byte() is none
}

test "a peek that fails loses nothing" {
  var stream = open_file("abcdefg", 4), into = [u8(0); 6]
  stream.device().plan_next([:short(3), :fault(:io_error)])
  expect stream.peek(edit into) fails Error { fault: :io_error, transferred: 0 }
  expect read_up_to(edit stream, 9) == "abcdefg"
}

test "a write is saved after pushing back to before the unsaved bytes" {
  var stream = open_file("abcd", 8)
  expect read_up_to(edit stream, 2) == "ab"
  stream.write("X")
  if each(true, false) {
    stream.unread("bX")
  } else {
    stream.unread_byte('X')
    stream.unread_byte('b')
  }

  stream.write_byte('Y')
  stream.flush()
  expect stream.device().inner.bytes == "aYXd"
}

test "pushed-back bytes outlast unsaved ones that happen to be the same" {
  var stream = open_file("abcd", 8)
  expect stream.read_byte() == 'a'
  stream.write("XY")
  if each(true, false) {
    stream.unread("aXY")
  } else {
    for byte in "YXa".bytes { stream.unread_byte(byte) }
  }

  var seen = [u8(0); 4]
  if each(true, false) { expect stream.peek(edit seen) == 4 }
  stream.discard_unsaved()
  expect read_up_to(edit stream, 9) == "aXYd" and stream.device().inner.bytes == "abcd"
}

test "a peek doesn't keep unsaved bytes from being discarded" {
  var stream = open_file("abcd", 8), seen = [u8(0); 3]
  stream.write("XY")
  stream.seek(0)
  for _ in 0..each(1, 2) { expect stream.peek(edit seen) == 3 and seen[..] == "XYc" }
  stream.discard_unsaved()
  expect read_up_to(edit stream, 9) == "abcd"
}
