import seekbuf { Error, Flushing, Stream }
import seekbuf/simulated { Pipe }
import ./helpers { open_pipe, read_up_to }

test "a pipe can't seek, even within the buffer" {
  var stream = open_pipe("abc", 8)
  expect stream.read_byte() == 'a'
  expect stream.seek(0) fails Error { fault: :not_seekable, .. }
  expect stream.seek_by(0) fails Error { fault: :not_seekable, .. }
  expect stream.seek_from_end() fails Error { fault: :not_seekable, .. }
  expect stream.read_byte() == 'b' and stream.device().calls.size == 1
}

test "a seek_by whose sum overflows is out of range, even on a pipe" {
  var stream = open_pipe("abc", 8)
  expect stream.read_byte() == 'a'
  expect stream.seek_by(Int.max_value()) fails Error { fault: :out_of_range, .. }
  expect stream.read_byte() == 'b'
}

test "a write keeps what was read ahead or pushed back, and is still buffered" {
  var stream = open_pipe("abcdefgh", 4)
  expect stream.read_byte() == 'a'
  stream.unread_byte('X')
  for byte in "123".bytes { stream.write_byte(byte) }
  expect read_up_to(edit stream, 4) == "Xbcd"
  expect stream.device().calls.size == 1
  expect stream.read_byte() == 'e'
  expect stream.device().inner.receive() == "123"
}

test "requests that arrive together take one read, and their answers one write" {
  var stream = open_pipe("a\nb\nc\n", 8192)
  for _ in 0..3 {
    var request = List<u8>()
    expect stream.read_until('\n', edit request) == 2
    stream.write(request)
  }

  stream.flush()
  expect stream.device().calls == [:read(0, 8192), :write(6, 6)]
  expect stream.device().inner.receive() == "a\nb\nc\n" and stream.position() == 12
}

test "a pushed byte isn't confused with the same byte of output" {
  var stream = open_pipe("", 8)
  stream.write("a")
  stream.unread_byte('a')
  stream.write("b")
  stream.flush()
  expect stream.device().inner.receive() == "ab" and stream.read_byte() == 'a'
}

test "a request is sent before its reply is awaited" {
  var stream = open_pipe("", 8)
  stream.write("ping")
  expect stream.read_byte() fails Error { fault: :would_block, .. }
  expect stream.device().inner.receive() == "ping"
}

test "input can be read while the output is blocked" {
  var stream = open_pipe("abc", 8, room: 2)
  stream.write("1234")
  expect read_up_to(edit stream, 3) == "abc"
  stream.write("5")
  expect stream.device().inner.receive() == "12"
  expect stream.flush() fails Error { fault: :would_block, .. }
  expect stream.device().inner.receive() == "34"
  stream.flush()
  expect stream.device().inner.receive() == "5"
}

test "input is still read a buffer at a time while the output is blocked" {
  var stream = open_pipe("one\ntwo\n", 8, room: 0), lines = List<u8>()
  stream.write("x")
  for _ in 0..2 { expect stream.read_until('\n', edit lines) == 4 }
  expect lines == "one\ntwo\n" and stream.unsaved_size() == 1
  expect stream.device().calls == [:write(0, 1), :read(1, 8)]
}

test "a larger buffer loads 8,192 bytes past blocked output, or what the read asks for" {
  var stream = open_pipe(List.filled(30_000, u8('a')), 100_000, room: 0)
  stream.write("x")
  for size in [1, 8191, 20_000] { expect read_up_to(edit stream, size).size == size }
  expect stream.device().calls.filter(call => call is :read(_, _))
    == [:read(1, 8192), :read(8193, 20_000)]
}

test "output for a closed pipe is reported, and then the rest of the input can be read" {
  var stream = open_pipe("bye", 8)
  stream.write("hello")
  stream.device().inner.close()
  expect stream.read_byte() fails Error { fault: :closed, .. }
  stream.discard_unsaved()
  expect read_up_to(edit stream, 9) == "bye"
}

test "a megabyte gets through a narrow pipe by retrying" {
  text = List.filled_by(1 << 20, i => u8(11 + i % 241))
  var stream = Stream.new(Pipe.new(1000), flushing: each(Flushing.all))
  var received = List<u8>(), done = 0
  while received.size < text.size {
    {
      stream.write(text[done..])
      done = text.size
      stream.flush()
    } catch error {
      expect error.fault == :would_block
      done += error.transferred
    }

    received.append(stream.device().receive())
  }

  expect received == text and stream.unsaved_size() == 0
}
