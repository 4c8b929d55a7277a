// Changing the buffer's size on an open stream.

import seekbuf { Error, Stream, untie }
import seekbuf/simulated { Terminal, end_key }
import ./helpers {
  open_file, open_log, open_pipe, open_terminal, read_after_ending, read_up_to, read_with_ends,
}

const letters = "abcdefghijklmnopqrstuvwxyz"

test "the new buffer starts empty, and the next read fills it" {
  var stream = open_file(letters, 4)
  capacity = each(16, 4, 2, 1)
  expect stream.read_byte() == 'a' and stream.capacity() == 4
  stream.set_capacity(capacity)
  expect stream.device().calls == [:read(0, 4)]
  expect stream.capacity() == capacity and stream.position() == 1
  expect stream.read_byte() == 'b'
  expect stream.device().calls == [:read(0, 4), :read(1, capacity)]
}

test "what's unsaved is saved first, and the new size decides what goes directly" {
  var stream = open_file("", 8)
  stream.write("abc")
  stream.set_capacity(2)
  expect stream.device().calls == [:write(0, 3)] and stream.device().inner.bytes == "abc"
  expect stream.position() == 3
  stream.write("de")
  expect stream.device().inner.bytes == "abcde"
}

test "giving the same size saves too" {
  var stream = open_file("", 8)
  stream.write("abc")
  stream.set_capacity(8)
  expect stream.device().inner.bytes == "abc" and stream.unsaved_size() == 0
}

test "an unbuffered stream can be given a buffer" {
  var stream = open_file("", 1)
  stream.write("a")
  stream.set_capacity(8)
  stream.write("bc")
  stream.write("de")
  expect stream.device().inner.bytes == "a" and stream.unsaved_size() == 4
  stream.flush()
  expect stream.device().inner.bytes == "abcde" and stream.device().calls.size == 2
}

test "if saving fails, the buffer keeps its size, and a retry saves the rest" {
  var stream = open_file("", 8)
  stream.write("abcdef")
  stream.device().plan_next([:short(2), :fault(:interrupted)])
  expect stream.set_capacity(2) fails Error { fault: :interrupted, transferred: 0 }
  expect stream.unsaved_size() == 4 and stream.capacity() == 8
  stream.set_capacity(2)
  expect stream.device().inner.bytes == "abcdef" and stream.capacity() == 2
  expect stream.device().calls == [:write(0, 6), :write(2, 4), :write(2, 4)]
}

test "the new size decides which appended writes fit" {
  var log = open_log("a\n", 16)
  log.write("b\n")
  log.set_capacity(8)
  log.write("cccc\n")
  log.write("dddd\n")
  log.device().inner.bytes.extend("X\n")
  log.flush()
  expect log.device().inner.bytes == "a\nb\ncccc\nX\ndddd\n" and log.position() == 0
}

test "a full pipe holds the change up, until its output is taken" {
  var stream = open_pipe("", 8, room: 2)
  stream.write("abc")
  expect stream.set_capacity(4) fails Error { fault: :would_block, .. }
  expect stream.unsaved_size() == 1 and stream.device().inner.receive() == "ab"
  stream.set_capacity(4)
  expect stream.device().inner.receive() == "c" and stream.position() == 3
}

test "a tie and flushing by line stay, and changing the input leaves the output alone" {
  var input = Stream.new(Terminal.new()).tie(Stream.new(Terminal.new(), flushing: :each_line))
  input.device().output.write("Name? ")
  input.set_capacity(1)
  expect input.device().output.device().screen.is_empty()
  expect input.device().output.capacity() == 8192
  input.device().input.type_keys("x\n")
  expect input.read_byte() == 'x' and input.device().output.device().screen == "Name? "
  input.device().output.set_capacity(64)
  input.device().output.write("ok\nbye")
  expect input.device().output.device().screen == "Name? ok\n"
}

test "what was pushed back on a file stays, even before its start" {
  var stream = open_file("abcdef", 4)
  _ = stream.read_byte()
  stream.unread("XYa")
  stream.set_capacity(each(1..9))
  expect stream.position() == -2 and read_up_to(edit stream, 99) == "XYabcdef"
}

test "a write still goes where the pushed-back bytes began" {
  var stream = open_file("abcdef", 8)
  _ = read_up_to(edit stream, 3)
  stream.unread("YZ")
  stream.set_capacity(each(1..9))
  stream.write("!")
  stream.flush()
  expect stream.device().inner.bytes == "a!cdef"
}

test "a file's bytes may stay too, after a peek that went past the buffer's end" {
  var stream = open_file(letters, 4), seen = [u8(0); 2]
  expect read_up_to(edit stream, 3) == "abc" and stream.peek(edit seen) == 2
  stream.device().calls.clear()
  stream.set_capacity(16)
  expect read_up_to(edit stream, 2) == "de" and stream.device().calls == [:read(4, 16)]
}

test "what was read ahead from a pipe comes after what was pushed back, and needs no device" {
  var stream = open_pipe("abcdefghij", 8)
  capacity = each(1, 2, 8, 16)
  _ = stream.read_byte()
  stream.unread("Z")
  stream.set_capacity(capacity)
  expect stream.position() == 0 and read_up_to(edit stream, 8) == "Zbcdefgh"
  expect stream.device().calls == [:read(0, 8)]
  expect stream.read_byte() == 'i' and stream.device().calls.last() == :read(8, capacity)
}

test "an end that a peek came across stays, whether the stream reads on or is ended" {
  keys = concat(["ab\n", [end_key], "c\n"])
  var stream = open_terminal(keys, 8), seen = [u8(0); 4]
  expect stream.peek(edit seen) == 3
  stream.set_capacity(each(1, 2, 16))
  if each(true, false) {
    expect read_with_ends(edit stream, 9) == keys
  } else {
    expect read_after_ending(stream, 9) == keys
  }
}

test "a pipe's held input outlasts a peek that fails, and the retry adds to it" {
  var stream = open_pipe("abc", 4), seen = [u8(0); 8]
  expect stream.read_byte() == 'a'
  stream.unread("XY")
  stream.set_capacity(2)
  expect stream.peek(edit seen) fails Error { fault: :would_block, .. }
  expect stream.position() == -1
  stream.device().inner.send("defgh")
  expect stream.peek(edit seen) == 8 and seen[..] == "XYbcdefg" and stream.position() == -1
  expect read_up_to(edit stream, 9) == "XYbcdefgh"
}

test "tying and untying keep the new size, the held input and its end" {
  var stream = open_terminal(concat(["ab\n", [end_key], "c\n"]), 8), seen = [u8(0); 4]
  expect stream.peek(edit seen) == 3
  stream.set_capacity(2)
  var tied = stream.tie(Stream.new(Terminal.new()))
  expect tied.read_byte() == 'a'
  var (input, _) = untie(tied)
  expect read_up_to(edit input, 9) == "b\n"
  expect read_up_to(edit input, 9) == ""
  expect read_up_to(edit input, 2) == "c\n" and input.capacity() == 2
}
