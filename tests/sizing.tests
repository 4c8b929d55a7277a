// Setting a file's size.

import seekbuf { Error, Stream }
import seekbuf/simulated { File, Scripted, Terminal }
import ./helpers { open_file, open_pipe, read_up_to }

test "a cut takes the unsaved bytes after it, and growing brings back only zeros" {
  var stream = open_file("hello world", 8192)
  _ = stream.read_byte()
  stream.seek(3)
  stream.write("PQRS")
  stream.set_size(5)
  expect stream.device().calls == [:read(0, 8192), :set_size(5)]
  expect stream.device().inner.bytes == "hello" and stream.unsaved_size() == 2
  expect stream.position() == 7 and stream.read_byte() is none
  stream.set_size(8)
  stream.seek(0)
  expect read_up_to(edit stream, 99) == "helPQ\0\0\0"
}

test "what was pushed back is forgotten, but only if the size is set" {
  var stream = open_file("abcdef", 8192)
  _ = read_up_to(edit stream, 3)
  stream.unread("Z")
  expect stream.set_size(-1) fails Error { fault: :out_of_range, .. }
  stream.device().plan_next([:fault(:io_error)])
  expect stream.set_size(1) fails Error { fault: :io_error, .. }
  expect stream.peek_byte() == 'Z'
  stream.set_size(4)
  expect stream.position() == 2 and read_up_to(edit stream, 99) == "cd"
}

test "bytes that were peeked at are cut too, however far the peek went" {
  var stream = open_file("abcdefgh", each(1..12)), seen = [u8(0); 8]
  expect stream.peek(edit seen) == 8
  stream.set_size(3)
  expect read_up_to(edit stream, 99) == "abc"
}

test "a write after a cut leaves a gap of zeros, and not the bytes that were there" {
  var stream = open_file("abcdefgh", each(1..12))
  stream.seek(2)
  for byte in "XYZ".bytes { stream.write_byte(byte) }
  stream.set_size(1)
  expect stream.unsaved_size() == 0 and stream.size() == 1
  stream.write_byte('!')
  stream.flush()
  expect stream.device().inner.bytes == "a\0\0\0\0!"
}

test "the bytes before a cut stay in the buffer" {
  var stream = open_file("abcdefgh", 8)
  _ = stream.read_byte()
  stream.set_size(4)
  expect read_up_to(edit stream, 3) == "bcd"
  expect stream.device().calls == [:read(0, 8), :set_size(4)]
}

test "a size or a position that's out of range is refused without the device" {
  var stream = open_file("abc", 8)
  size = each(Int.min_value(), -1, (1 << 56) + 1, Int.max_value())
  expect stream.set_size(size) fails Error { fault: :out_of_range, .. }
  stream.unread("Z")
  expect stream.set_size(1) fails Error { fault: :out_of_range, .. }
  expect stream.device().calls.is_empty() and read_up_to(edit stream, 9) == "Zabc"
}

test "the largest size is the device's to refuse, and the unsaved bytes stay" {
  var stream = open_file("abc", 8)
  stream.write("X")
  expect stream.set_size(1 << 56) fails Error { fault: :no_space, .. }
  expect stream.unsaved_size() == 1 and stream.size() == 3
}

test "a write at the furthest position can be cut off" {
  var stream = open_file("abc", 8)
  stream.seek(1 << 56)
  stream.write("x")
  stream.set_size(2)
  stream.flush()
  expect stream.position() == (1 << 56) + 1 and stream.device().inner.bytes == "ab"
}

test "a pipe or a terminal refuses any size, without the device" {
  var pipe = open_pipe("abc", 8), terminal = Stream.new(Scripted.new(Terminal.new()))
  size = each(-1, 0, 3)
  pipe.write("x")
  expect pipe.set_size(size) fails Error { fault: :not_seekable, .. }
  expect terminal.set_size(size) fails Error { fault: :not_seekable, .. }
  expect pipe.device().calls.is_empty() and terminal.device().calls.is_empty()
}

test "a tied input sets the size of its own file, and leaves the output alone" {
  var stream = open_file("abc", 8).tie(Stream.new(File.new("log")))
  stream.device().output.write("x")
  stream.set_size(1)
  expect stream.device().input.inner.bytes == "a"
  expect stream.device().output.device().bytes == "log"
}
