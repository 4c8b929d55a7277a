// Keeps thousands of streams open that each began with a large buffer, and checks that making it
// small gave the memory back. test/idle_memory.sh runs this.

import seekbuf { Device, Offset, Stream }
import unix
import ./checking { check }

const stream_count = 2000
const large = 1 << 20
const small = 64

// Keeping a large buffer for each stream would take 2 GB.
const max_peak = 100 << 20

// A device that holds nothing, so that only the streams take memory.
type Endless { is_file: Bool }

Endless is Device {
  fn is_seekable(self) -> Bool { @is_file }

  fn read(edit self, _at: Offset, edit into: [u8]) -> Size {
    into.fill('a')
    into.size
  }

  fn write(edit self, _at: Offset, bytes: [u8]) -> Size { bytes.size }

  fn size(edit self) -> Size { 0 }

  fn write_at_end(edit self, bytes: [u8]) -> Size { bytes.size }
}

// Each of these fills the buffer, or one of the lists beside it.
type Use =
  | read_file
  | append_to_file
  | converse_on_pipe
  | read_pipe_afterward
  | change_pipe_again
  | peek_past_held_input

fn open_idle(use: Use, edit bytes: [u8]) -> Stream<Endless> {
  device = Endless { is_file: use is :read_file | :append_to_file }
  var stream = Stream.new(device, large, mode: :append)
  _ = stream.read_byte()
  if use is :append_to_file | :converse_on_pipe { stream.write(bytes) }
  if use is :converse_on_pipe { _ = stream.read(edit bytes) }
  stream.set_capacity(small)
  if use is :read_pipe_afterward { _ = stream.read(edit bytes) }
  if use is :change_pipe_again {
    _ = stream.read(edit bytes[small..])
    stream.set_capacity(small)
  }

  if use is :peek_past_held_input {
    _ = stream.read_byte()
    _ = stream.peek(edit bytes)
    _ = stream.read(edit bytes)
  }

  stream
}

fn main() {
  var bytes = List.filled(large - 1, u8(0))
  for use in Use.all {
    var streams = List<Stream<Endless>>()
    for _ in 0..stream_count { streams.push(open_idle(use, edit bytes)) }
    :ok(_, _, peak) = Process.resource_usage() else panic("the peak memory is unknown")
    check(use.name, "the peak was {peak >> 20} MB", peak <= max_peak)
    Console.print("{use.name}: {streams.size} idle streams, with a peak of {peak >> 20} MB")
  }
}
