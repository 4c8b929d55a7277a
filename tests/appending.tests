// Appending to a file. Another writer adds its bytes straight to the file beneath the script.

import seekbuf { Error, Stream, untie }
import seekbuf/simulated { File, Pipe, Scripted, Terminal }
import ./helpers { open_log, read_up_to }

test "bytes go at the end as it is when they're saved" {
  var log = open_log("a\n")
  log.write("b\n")
  log.device().inner.bytes.extend("X\n")
  log.flush()
  expect log.device().inner.bytes == "a\nX\nb\n"
  expect log.position() == 0 and log.device().calls == [:append(2)]
}

test "a write that doesn't fit isn't split" {
  var log = open_log("", 8)
  log.write("aaaa\n")
  log.write("bbbb\n")
  log.device().inner.bytes.extend("X\n")
  log.flush()
  expect log.device().inner.bytes == "aaaa\nX\nbbbb\n"
}

test "small writes share a call, until they fill the buffer" {
  var log = open_log("", 8)
  for piece in ["abc", "defg", "h", ""] { log.write(piece) }
  expect log.device().calls.is_empty()
  log.write_byte('i')
  expect log.device().calls == [:append(8)] and log.unsaved_size() == 1
}

test "a large write goes directly, after those before it" {
  var log = open_log("", 4)
  log.write("a")
  log.write("bcde")
  expect log.device().calls == [:append(1), :append(4)] and log.device().inner.bytes == "abcde"
}

test "a write keeps the position and what was pushed back" {
  var log = open_log("one\n")
  _ = read_up_to(edit log, 2)
  log.unread("Z")
  log.write("two\n")
  expect log.position() == 1 and log.size() == 8
  expect read_up_to(edit log, 99) == "Ze\ntwo\n"
  expect log.device().inner.bytes == "one\ntwo\n"
}

test "a write needs no position, and reading what was peeked at saves nothing" {
  var log = open_log("abcdef", each(2..9)), seen = [u8(0); 6]
  expect log.peek(edit seen) == 6
  log.unread("YZ")
  log.device().calls.clear()
  log.write_byte('g')
  expect log.position() == -2 and read_up_to(edit log, 8) == "YZabcdef"
  expect log.device().calls.is_empty() and log.unsaved_size() == 1
}

test "a read or a peek that needs the device saves first, and fails if that does" {
  var log = open_log("a")
  log.write("b")
  log.device().plan_next([:fault(:no_space), :fault(:io_error)])
  expect log.read_byte() fails Error { fault: :no_space, transferred: 0 }
  expect log.peek_byte() fails Error { fault: :io_error, transferred: 0 }
  expect log.read_byte() == 'a'
  expect log.device().calls == [:append(1), :append(1), :append(1), :read(0, 8192)]
}

test "so does a reader who works backward" {
  var log = open_log(List.filled(100, u8('a')), 16)
  for at in [90, 85] {
    log.seek(at)
    _ = log.read_byte()
  }

  log.write("b")
  log.seek(80)
  log.device().calls.clear()
  _ = log.read_byte()
  expect log.device().calls == [:append(1), :read(66, 16)]
}

test "the rest of an append that stops short comes later, after another writer's bytes" {
  var log = open_log("")
  log.write("abcdef")
  log.device().plan_next([:short(2), :fault(:interrupted)])
  expect log.flush() fails Error { fault: :interrupted, .. }
  expect log.unsaved_size() == 4
  log.device().inner.bytes.extend("X")
  log.flush()
  expect log.device().inner.bytes == "abXcdef"
}

test "a write that fails says how much it took" {
  var log = open_log("", 4)
  log.write("ab")
  log.device().plan_next([:fault(:io_error), :normal, :short(1), :fault(:interrupted), :short(2)])
  expect log.write("cde") fails Error { fault: :io_error, transferred: 0 }
  expect log.write("cdefg") fails Error { fault: :interrupted, transferred: 1 }
  log.write("defg")
  expect log.device().inner.bytes == "abcde" and log.unsaved_size() == 2
}

test "lines are saved in one call with the waiting bytes, and the rest waits" {
  var log = open_log("", flushing: :each_line)
  log.write("ab")
  log.write("c\nd")
  expect log.device().calls == [:append(4)] and log.device().inner.bytes == "abc\n"
  expect log.unsaved_size() == 1
  log.write("\ne\n")
  log.write_byte('\n')
  expect log.device().calls == [:append(4), :append(4), :append(1)] and log.unsaved_size() == 0
}

test "lines that don't fit with the waiting bytes are saved after them" {
  var log = open_log("", 8, :each_line)
  log.write("abcde")
  log.write("f\ngh")
  expect log.device().calls == [:append(5), :append(2)] and log.unsaved_size() == 2
}

test "a large write goes whole, wherever its line breaks are" {
  var log = open_log("", 4, :each_line)
  log.write("ab\ncd")
  expect log.device().calls == [:append(5)]
}

test "a line that can't be saved isn't taken, so a flush can't split it" {
  var log = open_log("", 16, :each_line)
  log.write("ab")
  log.device().plan_next([:short(1), :fault(:interrupted)])
  expect log.write("cd\ne") fails Error { fault: :interrupted, transferred: 0 }
  log.flush()
  log.device().inner.bytes.extend("X")
  log.write("cd\ne")
  expect log.device().inner.bytes == "abXcd\n" and log.unsaved_size() == 1
}

test "a line that stops short is retried from where it stopped" {
  var log = open_log("", each(4, 16), :each_line)
  log.device().plan_next([:short(2), :short(1), :fault(:interrupted)])
  expect log.write("abcd\n") fails Error { fault: :interrupted, transferred: 3 }
  log.write("d\n")
  expect log.device().inner.bytes == "abcd\n" and log.unsaved_size() == 0
}

test "a log is cut back after the disk fills" {
  var log = open_log("ok\n")
  log.device().inner.max_size = 6
  log.write("hello\n")
  expect log.flush() fails Error { fault: :no_space, .. }
  expect log.device().inner.bytes == "ok\nhel"
  expect log.set_size(3) fails Error { fault: :no_space, .. }
  log.discard_unsaved()
  log.set_size(3)
  log.write("hi\n")
  log.flush()
  expect log.device().inner.bytes == "ok\nhi\n"
}

test "setting the size saves first, unless it's refused" {
  var log = open_log("ab")
  log.write("cd")
  expect log.set_size(-1) fails Error { fault: :out_of_range, .. }
  expect log.device().calls.is_empty()
  log.set_size(3)
  expect log.device().calls == [:append(2), :set_size(3)] and log.device().inner.bytes == "abc"
}

test "tying and untying keep a stream appending, with its unsaved bytes" {
  var log = open_log("a")
  log.write("b")
  var tied = log.tie(Stream.new(Terminal.new()))
  tied.write("c")
  tied.flush()
  tied.write("d")
  var (untied, _) = untie(tied)
  untied.write("e")
  untied.flush()
  expect untied.device().inner.bytes == "abcde" and untied.position() == 0
  expect untied.device().calls == [:append(2), :append(2)]
}

test "a tied output that appends is flushed before the input waits" {
  var input = Stream.new(Pipe.new()).tie(open_log("a"))
  input.device().output.write("b")
  expect input.read_byte() fails Error { fault: :would_block, .. }
  expect input.device().output.device().inner.bytes == "ab"
}

test "appending changes nothing on a pipe or a terminal" {
  var pipe = Stream.new(Scripted.new(Pipe.new()), 4, mode: :append)
  var terminal = Stream.new(Scripted.new(Terminal.new()), 4, mode: :append)
  for piece in ["abc", "def"] {
    pipe.write(piece)
    terminal.write(piece)
  }

  expect pipe.position() == 6 and pipe.device().calls == [:write(0, 4)]
  expect terminal.position() == 6 and terminal.device().calls == [:write(0, 4)]
}

test "a large append to a full disk takes what fits" {
  var log = Stream.new(File { max_size: 3 }, 2, mode: :append)
  expect log.write("abcdef") fails Error { fault: :no_space, transferred: 3 }
  expect log.into_parts().device.bytes == "abc"
}
