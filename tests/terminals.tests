import seekbuf { Error }
import seekbuf/simulated { end_key }
import ./helpers { open_terminal, read_up_to }

test "a stream's own prompt is on the screen before the answer" {
  var stream = open_terminal("Ann\n", each(1..10))
  stream.write("Name? ")
  expect read_up_to(edit stream, 4) == "Ann\n"
  expect stream.device().screen == "Name? Ann\n"
}

test "a peek doesn't use up an end of input" {
  var stream = open_terminal(concat([[end_key], "more\n"]), each(1..4))
  expect stream.peek_byte() is none and stream.peek_byte() is none
  stream.unread_byte('x')
  expect stream.read_byte() == 'x'
  expect stream.read_byte() is none
  expect stream.read_byte() == 'm'
}

test "one end of input stops a loop that reads until it gets nothing" {
  var stream = open_terminal(concat(["ab\n", [end_key]]), each(1..10))
  expect read_up_to(edit stream, 8) == "ab\n"
  expect read_up_to(edit stream, 0) == ""
  expect read_up_to(edit stream, 8) == ""
  expect stream.read_byte() fails Error { fault: :would_block, .. }
}

test "an unfinished last line is followed by the end of the input" {
  var stream = open_terminal(concat(["ab", [end_key, end_key], "c\n"]), 8), text = List<u8>()
  expect stream.read_until('\n', edit text) == 2
  expect stream.read_until('\n', edit text) == 0
  expect stream.read_until('\n', edit text) == 2 and text == "abc\n"
}
