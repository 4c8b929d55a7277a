import seekbuf { Parts, Stream }
import sim
import tasks
import seekbuf/simulated { Pipe, Terminal, end_key }
import ./helpers { open_file, open_pipe, open_terminal, read_after_ending, read_up_to }

test "the body is still there after a header is read from a pipe" {
  var pipe = Pipe.new()
  pipe.send("header\nbody")
  pipe.close()
  var stream = Stream.new(pipe)
  expect read_up_to(edit stream, 7) == "header\n"
  expect read_after_ending(stream, 5) == concat(["body", [end_key]])
}

test "so is a terminal's end of input after a peek" {
  var stream = open_terminal(concat([[end_key], "x\n"]), 8)
  expect stream.peek_byte() is none
  expect read_after_ending(stream, 3) == concat([[end_key], "x\n"])
}

test "a pipe is handed on to a new stream by pushing back what the old one held" {
  var pipe = Pipe.new(), line = List<u8>()
  pipe.send("header\nbody")
  pipe.close()
  var stream = Stream.new(pipe)
  expect stream.read_until('\n', edit line) == 7
  Parts { device, input, has_end } = stream.into_parts()
  expect input == "body" and not has_end
  var next = Stream.new(device)
  next.unread(input)
  expect read_up_to(edit next, 4) == "body" and next.read_byte() is none
}

test "what was pushed back comes before what was set aside for output" {
  var stream = open_pipe("abcdefgh", 4)
  expect stream.read_byte() == 'a'
  stream.unread("XY")
  stream.write("1")
  stream.flush()
  Parts { device, input, has_end } = stream.into_parts()
  expect input == "XYbcd" and not has_end
  var next = Stream.new(device)
  expect read_up_to(edit next, 4) == "efgh" and next.device().inner.receive() == "1"
}

test "input that was loaded past blocked output is given back, with no device call" {
  var stream = open_pipe("one\ntwo\n", 8, room: 0), line = List<u8>()
  stream.write("x")
  expect stream.read_until('\n', edit line) == 4
  stream.discard_unsaved()
  stream.device().calls.clear()
  Parts { device, input, has_end } = stream.into_parts()
  expect input == "two\n" and not has_end and device.calls.is_empty()
}

test "a peek past the end of a pipe leaves its bytes and the end" {
  var stream = open_pipe("abcdef", 4), into = [u8(0); 10]
  stream.device().inner.close()
  expect stream.peek(edit into) == 6
  Parts { input, has_end, .. } = stream.into_parts()
  expect input == "abcdef" and has_end
}

test "a terminal's end of input is held until a read reports it" {
  var stream = open_terminal(concat([[end_key], "x\n"]), 8)
  expect stream.peek_byte() is none
  is_reported = each(false, true)
  if is_reported { expect stream.read_byte() is none }
  Parts { device, input, has_end } = stream.into_parts()
  expect input.is_empty() and has_end != is_reported
  var next = Stream.new(device)
  expect read_up_to(edit next, 2) == "x\n"
}

test "a file gives back nothing, even if it was read to its end" {
  var stream = open_file("hello", 8)
  expect "hello".starts_with(read_up_to(edit stream, each(2, 9)))
  stream.unread_byte('Z')
  Parts { device, input, has_end } = stream.into_parts()
  expect input.is_empty() and not has_end and device.inner.bytes == "hello"
}

test "a file that's handed on starts again at 0" {
  var stream = open_file("header\nbody", 8192), line = List<u8>()
  expect stream.read_until('\n', edit line) == 7 and stream.position() == 7
  Parts { device, input, .. } = stream.into_parts()
  expect input.is_empty()
  var next = Stream.new(device)
  expect next.position() == 0 and read_up_to(edit next, 7) == "header\n"
}

test "a tied terminal gives back its input, and its output stays as it is" {
  var stream = open_terminal("ab\n", 8).tie(Stream.new(Terminal.new()))
  expect stream.read_byte() == 'a'
  stream.device().output.write("ok")
  Parts { device, input, has_end } = stream.into_parts()
  expect input == "b\n" and not has_end
  expect device.output.unsaved_size() == 2 and device.output.device().screen.is_empty()
}

test "a tied file gives back nothing, though its output can't seek" {
  var stream = open_file("ab\n", 8).tie(Stream.new(Terminal.new()))
  expect stream.read_byte() == 'a'
  Parts { input, has_end, .. } = stream.into_parts()
  expect input.is_empty() and not has_end
}

fn end_with_unsaved_bytes() {
  var stream = open_pipe("", 8)
  stream.write("x")
  _ = stream.into_parts()
}

test "a stream with unsaved bytes can't be ended" {
  sim.allow_panics(1)
  expect tasks.isolated(() => end_with_unsaved_bytes()) fails tasks.StopReport {
    reason: :panic,
    ..,
  }
}
