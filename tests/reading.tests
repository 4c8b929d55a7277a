import random
import seekbuf { Error }
import ./helpers { open_file, read_up_to }

test "reading by the byte calls the device once for each buffer" {
  var stream = open_file("abcdefghij", 4), seen = List<u8>()
  while stream.read_byte() is some(byte) { seen.push(byte) }
  expect seen == "abcdefghij" and stream.position() == 10
  expect stream.device().calls == [:read(0, 4), :read(4, 4), :read(8, 4), :read(10, 2)]
}

test "a read is only short at the end of the file" {
  var stream = open_file("abcdefg", each(1..10))
  stream.device().plan_next([:short(1), :short(2), :short(1)])
  expect read_up_to(edit stream, 5) == "abcde"
  expect read_up_to(edit stream, 5) == "fg"
  expect read_up_to(edit stream, 5) == ""
}

test "read_some returns what one call to the device gave" {
  var stream = open_file("abcdefg", 8), into = [u8(0); 5]
  stream.device().plan_next([:short(2)])
  expect stream.read_some(edit into) == 2 and into[..2] == "ab"
  expect stream.device().calls.size == 1
}

test "asking for no bytes doesn't call the device" {
  var stream = open_file("abc", 4), into = List<u8>()
  expect stream.read(edit into) == 0 and stream.read_some(edit into) == 0
  expect stream.device().calls.is_empty()
}

test "a read that fails says how much it got, and the next one carries on" {
  var stream = open_file("abcdefg", each(2..10)), into = [u8(0); 5]
  stream.device().plan_next([:short(2), :fault(:io_error)])
  expect stream.read(edit into) fails Error { fault: :io_error, transferred: 2 }
  expect into[..2] == "ab" and stream.position() == 2
  expect read_up_to(edit stream, 9) == "cdefg"
}

test "read_until stops after the delimiter, at its limit or at the end" {
  var stream = open_file("one\n\nthree\nend", each(1..16)), text = List<u8>()
  expect stream.read_until('\n', edit text) == 4
  expect stream.read_until('\n', edit text) == 1
  expect stream.read_until('\n', edit text, max_bytes: 0) == 0
  expect stream.read_until('\n', edit text, max_bytes: 2) == 2
  expect stream.read_until('\n', edit text) == 4
  expect stream.read_until('\n', edit text) == 3
  expect stream.read_until('\n', edit text) == 0
  expect text == "one\n\nthree\nend"
}

test "read_until can be called again to finish a line" {
  var stream = open_file("abcde\nf", 8), line = List<u8>()
  stream.device().plan_next([:short(3), :fault(:interrupted)])
  expect stream.read_until('\n', edit line) fails Error { fault: :interrupted, transferred: 3 }
  expect stream.read_until('\n', edit line) == 3 and line == "abcde\n"
}

test "a retry of read_until has its own limit, and counts only its own bytes" {
  var stream = open_file("abcdefg", 8), line = List<u8>()
  stream.device().plan_next([:short(3), :fault(:interrupted), :normal, :fault(:interrupted)])
  expect stream.read_until('\n', edit line, max_bytes: 4) fails Error { transferred: 3, .. }
  expect stream.read_until('\n', edit line, max_bytes: 2) == 2
  expect stream.read_until('\n', edit line) fails Error { transferred: 2, .. }
  expect stream.read_until('\n', edit line) == 0 and line == "abcdefg"
}

test "a file that grows is read past its old end" {
  var stream = open_file("ab", 4)
  expect read_up_to(edit stream, 3) == "ab" and stream.read_byte() is none
  stream.device().inner.bytes.extend("cde")
  expect read_up_to(edit stream, 9) == "cde"
}

expect "{Error { fault: :no_space }}" == "the device is full"
expect "{Error { fault: :no_space, transferred: 3 }}" == "the device is full after 3 bytes"

test "read_until gives the lines of a plain split, whatever their lengths and the limit" (
  seed: u64,
) {
  var rng = random.new(seed), text = List<u8>(), line = List<u8>()
  for _ in 0..40 {
    text.grow_by(rng.below(160), u8('a' + rng.below(26)))
    text.push('\n')
  }

  var stream = open_file(text, 1024), at = 0
  while at < text.size {
    max_bytes = if rng.chance(0.5) { 1000 } else { rng.below(200) }
    size = min(text[at..].find_or_end('\n') + 1, max_bytes)
    line.clear()
    expect stream.read_until('\n', edit line, max_bytes) == size and line == text[at..at + size]
    at += size
  }
}
