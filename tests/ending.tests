import seekbuf { Stream }
import seekbuf/simulated { Pipe, Terminal, end_key }
import ./helpers { read_after_ending, read_up_to }

test "the body is still there after a header is read from a pipe" {
  var pipe = Pipe.new()
  pipe.send("header\nbody")
  pipe.close()
  var stream = Stream.new(pipe)
  expect read_up_to(edit stream, 7) == "header\n"
  expect read_after_ending(stream, 5) == concat(["body", [end_key]])
}

test "so is a terminal's end of input after a peek" {
  var terminal = Terminal.new()
  terminal.type_keys(concat([[end_key], "x\n"]))
  var stream = Stream.new(terminal)
  expect stream.peek_byte() is none
  expect read_after_ending(stream, 3) == concat([[end_key], "x\n"])
}
