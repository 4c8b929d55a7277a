import seekbuf { Error, Stream, Tied, untie }
import seekbuf/simulated { File, Pipe, Scripted, Terminal }
import ./helpers { open_file, pipe_with, read_up_to }

type Dialog = Stream<Tied<Scripted<Pipe>, Scripted<Terminal>>>

fn open_dialog(input: [u8]) -> Dialog {
  Stream.new(Scripted.new(pipe_with(input)), 8).tie(Stream.new(Scripted.new(Terminal.new()), 16))
}

type Way = read_byte | read | read_directly | read_some | read_until | peek_byte | peek

fn ask(edit dialog: Dialog, way: Way) {
  var into = List.filled(20, u8(0))
  match way {
    :read_byte => _ = dialog.read_byte()
    :read => _ = dialog.read(edit into[..2])
    :read_directly => _ = dialog.read(edit into)
    :read_some => _ = dialog.read_some(edit into[..2])
    :read_until => _ = dialog.read_until('\n', edit into)
    :peek_byte => _ = dialog.peek_byte()
    :peek => _ = dialog.peek(edit into[..2])
  }
}

test "every way of reading shows the prompt before it waits" {
  var dialog = open_dialog("")
  dialog.device().output.write("Name? ")
  expect ask(edit dialog, each(Way.all)) fails Error { fault: :would_block, .. }
  expect dialog.device().output.device().inner.screen == "Name? "
}

test "the input isn't asked until all of the prompt is out" {
  var dialog = open_dialog("Ann\n")
  dialog.device().output.write("Name? ")
  dialog.device().output.device().plan_next([:short(2), :fault(:io_error)])
  expect ask(edit dialog, each(Way.all)) fails Error { fault: :io_error, transferred: 0 }
  expect dialog.device().input.calls.is_empty()
  expect read_up_to(edit dialog, 4) == "Ann\n"
  expect dialog.device().output.device().inner.screen == "Name? "
}

test "tied output that would block holds the input up, until it's taken" {
  var stream = Stream.new(pipe_with("reply")).tie(Stream.new(Pipe.new(4)))
  stream.device().output.write("request")
  expect stream.read_byte() fails Error { fault: :would_block, transferred: 0 }
  expect stream.device().output.device().receive() == "requ"
  expect stream.read_byte() == 'r'
  expect stream.device().output.device().receive() == "est"
}

test "a read that the buffer can answer flushes nothing" {
  var dialog = open_dialog("ab")
  expect dialog.read_byte() == 'a'
  dialog.device().output.write("Name? ")
  expect dialog.read_byte() == 'b'
  expect dialog.device().output.device().calls.is_empty()
}

test "tying and untying keep what both streams have buffered" {
  var input = open_file("abcd", 8), output = Stream.new(File.new())
  expect input.read_byte() == 'a'
  input.write("B")
  input.unread_byte('X')
  output.write("log")
  var tied = input.tie(output)
  expect tied.peek_byte() == 'X' and tied.size() == 4
  tied.flush()
  var (reader, writer) = untie(tied)
  expect writer.unsaved_size() == 3
  expect read_up_to(edit reader, 9) == "Xcd" and reader.device().inner.bytes == "aBcd"
}

test "an input can have two outputs tied to it" {
  var stream = open_file("a", 8).tie(Stream.new(File.new())).tie(Stream.new(File.new()))
  stream.device().output.write("second")
  stream.device().input.output.write("first")
  expect stream.read_byte() == 'a'
  expect stream.device().output.device().bytes == "second"
  expect stream.device().input.output.device().bytes == "first"
}
