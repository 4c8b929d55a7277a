// Flushing by line.

import seekbuf { Error, Stream }
import seekbuf/simulated { Scripted, Terminal }
import ./helpers { open_file, read_up_to }

test "whole lines go out in one call, and the rest waits" {
  var stream = Stream.new(Scripted.new(Terminal.new()), 16, :each_line)
  stream.write("one ")
  expect stream.device().calls.is_empty()
  stream.write("two\nthree\nfo")
  expect stream.device().inner.screen == "one two\nthree\n" and stream.device().calls.size == 1
  for byte in "ur and more\n".bytes { stream.write_byte(byte) }
  expect stream.device().inner.screen.ends_with("\nfour and more\n")
    and stream.device().calls.size == 2
}

test "a line break is an ordinary byte unless the stream flushes by line" {
  var stream = open_file("", 16)
  stream.write("a\nb\n")
  stream.write_byte('\n')
  expect stream.device().calls.is_empty()
}

test "a line break that can't be flushed isn't taken, so retrying it sends the line once" {
  var stream = Stream.new(Scripted.new(Terminal.new()), 16, :each_line)
  stream.device().plan_next([:short(2), :fault(:would_block), :fault(:would_block)])
  expect stream.write("abc\nd") fails Error { fault: :would_block, transferred: 3 }
  expect stream.write_byte('\n') fails Error { fault: :would_block, transferred: 0 }
  stream.write("\nd")
  expect stream.device().inner.screen == "abc\n" and stream.unsaved_size() == 1
}

test "a write that fails may take an earlier line break unsaved, and its retry saves both" {
  var stream = Stream.new(Scripted.new(Terminal.new()), each(3, 16), :each_line)
  stream.device().plan_next([:fault(:io_error)])
  expect stream.write("\n\n") fails Error { fault: :io_error, transferred: 1 }
  expect stream.device().inner.screen == "" and stream.unsaved_size() == 1
  stream.write("\n")
  expect stream.device().inner.screen == "\n\n" and stream.unsaved_size() == 0
}

test "a line break that isn't taken leaves the byte that it would have replaced" {
  var stream = open_file("abcd", 8, :each_line)
  expect stream.read_byte() == 'a'
  stream.device().plan_next([:fault(:io_error)])
  expect stream.write("X\n") fails Error { fault: :io_error, transferred: 1 }
  stream.seek(0)
  expect read_up_to(edit stream, 7) == "aXcd"
}

test "a line that fits in the buffer goes to a terminal in one call, wherever the last one ended" {
  var stream = Stream.new(Scripted.new(Terminal.new()), 16, :each_line)
  for piece in ["0123456789\nab", "cdefghij", "klmn\n"] { stream.write(piece) }
  expect stream.device().calls == [:write(0, 11), :write(11, 15)]
  expect stream.device().inner.screen == "0123456789\nabcdefghijklmn\n"
}

test "text after a line break that isn't taken never reaches the file" {
  var stream = open_file("", 16, :each_line)
  stream.write("a")
  stream.device().plan_next([:fault(:io_error)])
  expect stream.write("b\ncd") fails Error { fault: :io_error, transferred: 1 }
  expect stream.size() == 2 and stream.read_byte() is none
  stream.flush()
  expect stream.device().inner.bytes == "ab"
}

test "a write after a line break that wasn't taken doesn't replace what was pushed back" {
  var stream = Stream.new(Scripted.new(Terminal.new()), 16, :each_line)
  stream.device().plan_next([:short(2), :fault(:would_block)])
  expect stream.write("ab\n") fails Error { fault: :would_block, transferred: 2 }
  stream.unread_byte('b')
  stream.write_byte('c')
  expect stream.read_byte() == 'b'
}
