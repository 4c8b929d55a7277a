import random { Rng }
import seekbuf { Capacity, Error, Flushing, Stream }
import seekbuf/simulated { Pipe, Scripted }
import ./helpers { any_bytes, any_outcomes, read_up_to }

fn open_pipe(
  input: [u8],
  capacity: Capacity,
  room: Size = 100,
  flushing: Flushing = :when_full,
) -> Stream<Scripted<Pipe>> {
  var pipe = Pipe.new(room)
  pipe.send(input)
  Stream.new(Scripted.new(pipe), capacity, flushing)
}

test "a pipe can't seek, even within the buffer" {
  var stream = open_pipe("abc", 8)
  expect stream.read_byte() == 'a'
  expect stream.seek(0) fails Error { fault: :not_seekable, .. }
  expect stream.seek_by(0) fails Error { fault: :not_seekable, .. }
  expect stream.seek_from_end() fails Error { fault: :not_seekable, .. }
  expect stream.read_byte() == 'b' and stream.device.calls.size == 1
}

test "a write keeps what was read ahead or pushed back, and is still buffered" {
  var stream = open_pipe("abcdefgh", 4)
  expect stream.read_byte() == 'a'
  stream.unread_byte('X')
  for byte in "123".bytes { stream.write_byte(byte) }
  expect read_up_to(edit stream, 4) == "Xbcd"
  expect stream.device.calls.size == 1
  expect stream.read_byte() == 'e'
  expect stream.device.inner.receive() == "123"
}

test "a pushed byte isn't confused with the same byte of output" {
  var stream = open_pipe("", 8)
  stream.write("a")
  stream.unread_byte('a')
  stream.write("b")
  stream.flush()
  expect stream.device.inner.receive() == "ab" and stream.read_byte() == 'a'
}

test "a request is sent before its reply is awaited" {
  var stream = open_pipe("", 8)
  stream.write("ping")
  expect stream.read_byte() fails Error { fault: :would_block, .. }
  expect stream.device.inner.receive() == "ping"
}

test "input can be read while the output is blocked" {
  var stream = open_pipe("abc", 8, room: 2)
  stream.write("1234")
  expect read_up_to(edit stream, 3) == "abc"
  stream.write("5")
  expect stream.device.inner.receive() == "12"
  expect stream.flush() fails Error { fault: :would_block, .. }
  expect stream.device.inner.receive() == "34"
  stream.flush()
  expect stream.device.inner.receive() == "5"
}

test "output for a closed pipe is reported, and then the rest of the input can be read" {
  var stream = open_pipe("bye", 8)
  stream.write("hello")
  stream.device.inner.close()
  expect stream.read_byte() fails Error { fault: :closed, .. }
  stream.discard_unsaved()
  expect read_up_to(edit stream, 9) == "bye"
}

// A stream on a pipe, and what its two ends should see.
unique type Exchange {
  stream: Stream<Scripted<Pipe>>,
  to_read: List<u8> = [],
  to_receive: List<u8> = [],
  position: Int = 0,
}

fn Exchange.note_read(edit self, bytes: [u8]) {
  expect @to_read.starts_with(bytes)
  @to_read.remove_range(0, bytes.size)
  @position += bytes.size
}

fn Exchange.receive(edit self) {
  bytes = @stream.device.inner.receive()
  expect @to_receive.starts_with(bytes)
  @to_receive.remove_range(0, bytes.size)
}

fn Exchange.write(edit self, bytes: [u8]) {
  taken = {
    if bytes is [byte] { @stream.write_byte(byte) } else { @stream.write(bytes) }
    bytes.size
  } catch error {
    expect error.transferred < bytes.size
    error.transferred
  }

  @to_receive.extend(bytes[..taken])
  @position += taken
}

fn Exchange.take_any_step(edit self, edit rng: Rng, capacity: Size) {
  var bytes = any_bytes(edit rng, rng.below(if rng.chance(0.3) { 2 * capacity + 2 } else { 3 }))
  match rng.below(12) {
    0 | 1 => {
      @stream.device.inner.send(bytes)
      @to_read.extend(bytes)
    }
    2 => @receive()
    3 => {
      count = @stream.read(edit bytes) catch error { error.transferred }
      @note_read(bytes[..count])
    }
    4 => {
      byte = @stream.read_byte() catch _ { return }
      @note_read([byte else panic("an open pipe has no end")])
    }
    5 => {
      count = @stream.peek(edit bytes) catch _ { return }
      expect count == bytes.size and @to_read.starts_with(bytes)
    }
    6 => {
      if bytes is [byte] { @stream.unread_byte(byte) } else { @stream.unread(bytes) }
      @to_read = bytes + @to_read
      @position -= bytes.size
    }
    7 | 8 | 9 => @write(bytes)
    10 => @stream.flush() catch _ {}
    else => @stream.device.plan_next(any_outcomes(edit rng))
  }
}

test "whatever fails, each end of a pipe gets every byte once and in order" (seed: u64) {
  var rng = random.new(seed)
  for capacity in [1, 2, 3, 5, 8, 32] {
    flushing = Flushing.all[rng.below(2)]
    var exchange = Exchange { stream: open_pipe("", capacity, 1 + rng.below(40), flushing) }
    for _ in 0..300 {
      exchange.take_any_step(edit rng, capacity)
      expect exchange.stream.position() == exchange.position
    }

    exchange.stream.device.plan_next([])
    for _ in 0..=capacity {
      exchange.stream.flush() catch error { expect error.fault == :would_block }
      exchange.receive()
    }

    expect exchange.to_receive.is_empty()
    exchange.stream.device.inner.close()
    expect read_up_to(edit exchange.stream, exchange.to_read.size + 1) == exchange.to_read
  }
}

test "a megabyte gets through a narrow pipe by retrying" {
  text = List.filled_by(1 << 20, i => u8(11 + i % 241))
  var stream = Stream.new(Pipe.new(1000), flushing: each(Flushing.all))
  var received = List<u8>(), done = 0
  while received.size < text.size {
    {
      stream.write(text[done..])
      done = text.size
      stream.flush()
    } catch error {
      expect error.fault == :would_block
      done += error.transferred
    }

    received.append(stream.device.receive())
  }

  expect received == text and stream.unsaved_size() == 0
}
