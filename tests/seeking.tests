import seekbuf { Error, Stream }
import seekbuf/simulated { File }
import ./helpers { open_file, read_up_to }

test "seeking, reading and writing within the buffer cost no device call" {
  var stream = open_file("abcdefghijkl", 8)
  expect stream.read_byte() == 'a'
  stream.seek(6)
  stream.write("X")
  stream.seek_by(-5)
  stream.write("Y")
  stream.seek(0)
  expect read_up_to(edit stream, 7) == "abYdefX"
  expect stream.device().calls == [:read(0, 8)]
}

test "the buffer survives a seek away and back, and reaching the end of the file" {
  var stream = open_file("abc", 8)
  expect read_up_to(edit stream, 4) == "abc"
  stream.device().calls.clear()
  stream.seek(1000)
  stream.seek(1)
  expect read_up_to(edit stream, 2) == "bc"
  expect stream.device().calls.is_empty()
}

test "a write past the end leaves a gap of zeros, but a seek alone doesn't" {
  var stream = open_file("ab", each(1..10))
  stream.seek(5)
  expect stream.size() == 2 and stream.read_byte() is none
  stream.write("c")
  expect stream.size() == 6
  stream.seek(1)
  expect read_up_to(edit stream, 9) == "b\0\0\0c"
}

test "a seek from the end counts the unsaved bytes" {
  var stream = open_file("abc", 8)
  stream.seek_from_end()
  stream.write("def")
  stream.seek_from_end(-2)
  expect stream.position() == 4 and stream.read_byte() == 'e'
  expect stream.device().calls == [:size, :size]
}

test "a seek that's out of range changes nothing" {
  var stream = open_file("abc", 8)
  stream.seek(1)
  distance = each(Int.min_value(), -4, (1 << 56) + 1, Int.max_value())
  expect stream.seek(distance) fails Error { fault: :out_of_range, .. }
  expect stream.seek_by(distance) fails Error { fault: :out_of_range, .. }
  expect stream.seek_from_end(distance) fails Error { fault: :out_of_range, .. }
  expect stream.read_byte() == 'b'
}

test "the furthest position is past the end of the file and of the disk" {
  var stream = Stream.new(File.new("abc"))
  stream.seek(1 << 56)
  expect stream.read_byte() is none
  stream.write("x")
  expect stream.flush() fails Error { fault: :no_space, .. }
  stream.discard_unsaved()
  stream.seek(0)
  expect read_up_to(edit stream, 9) == "abc"
}
