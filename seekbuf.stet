// One buffer over a file, a pipe or a terminal, for any mix of reading, writing, seeking and
// pushing bytes back.
//
// Each public call states its promise in its own claims. A helper that only finishes the call's job
// doesn't repeat them, since the prover reads its code.

pub module

// Each guard follows from types and short claims, so an importer's build needs no long proof. A
// `proved require` about a view would bring one in, so helpers put such conditions in their claims.
must only panic explicitly
must terminate

part device, stream_view, seeking, tying
part reading, peeking, pushing_back, fetching, writing, appending

import ./byte_queue { ByteQueue }
import ./device_calls
import ./held_input { HeldInput }
import ./model { View, writes_join, bytes_from, resized }
import ./read_ahead { ReadAhead }
import ./window { Position, Window }

pub type Capacity = Size where it >= 1

// Whether output waits until the buffer is needed for something else, or only until a line ends.
pub type Flushing = when_full | each_line

// Whether writes to a file go at the position, or at the file's end as it is when they're saved.
pub type Mode = overwrite | append

const no_byte = -1

// A call stopped early. It did its job for the first `transferred` bytes, and not for the rest.
pub data Error { fault: Fault, transferred: Size = 0 }

Error is Shown {
  fn text(self) -> Text {
    if @transferred == 0 { return @fault.message }
    "{@fault.message} after {@transferred.with_noun("byte", "bytes")}"
  }
}

// A stream can't be copied, since both copies would write its unsaved bytes. Dropping one doesn't
// flush it, because nobody would hear of a failure.
//
// Over a device that can't seek, input and output are unrelated, so the window holds one or the
// other. While any output is unsaved, the cursor stays at its end.
pub unique type Stream<D: Device> {
  device: D,  // If this were public, a caller could take it and lose the input that's held here.
  window: Window,
  read_ahead: ReadAhead,

  // On a file that's appended to, unsaved bytes have no offset yet. So they wait in the backlog,
  // and the window is only for reading.
  is_appending: Bool,
  backlog: ByteQueue,

  // Bytes that are read before those in the window. They can't go in the window itself, which has
  // to match the file.
  held: HeldInput,

  // The byte that ends a line, or else one that no byte equals. Either way it's one comparison.
  flush_byte: Int,

  // A terminal reports each end of input only once, and then waits for more. So an end that a peek
  // or a short read came across is kept, until a read reports it by returning nothing.
  has_pending_end: Bool,
}
  // No fast read or seek can skip the held input.
  claim @held.is_empty() or not @window.has_fast_reads()
  claim if @is_appending { @window.is_only_for_reading() } else { @backlog.is_empty() }
  claim @backlog.size() <= @window.capacity()
  claim every method except [device] {
    @flush_byte == old @flush_byte and @is_appending == old @is_appending
  }

  claim every method except [device, set_capacity] { @window.capacity() == old @window.capacity() }

  // Appending never overwrites a byte.
  claim every method except [device, set_size] {
    if old (@is_appending and @device.view().kind is :file) {
      @device.view().kind is :file
        and (old @device).view().contents.is_prefix_of(@device.view().contents)
    }
  }

pub fn Stream.new(
  take device: D,
  capacity: Capacity = 8192,
  flushing: Flushing = :when_full,
  mode: Mode = :overwrite,
) -> Stream<D> {
  claim result.capacity() == capacity
  claim result.saves_each_line() == (flushing is :each_line and device.view().kind is not :unknown)
  claim result.appends() == (mode is :append and device.is_seekable())
  claim result.view().is_same_as(device.view().at(0))
  claim result.position() == 0 and result.unsaved_size() == 0

  flush_byte = if flushing is :each_line { Int('\n') } else { no_byte }
  is_appending = mode is :append and device.is_seekable()
  Stream {
    device,
    window: Window.new(capacity),
    read_ahead: ReadAhead.new(capacity),
    held: HeldInput.new(),
    is_appending,
    backlog: ByteQueue.new(),
    flush_byte,
    has_pending_end: false,
  }
}

// Lends the device. Reading from it directly would skip the input that the stream holds, so to pass
// it on, use `into_parts`.
pub inline fn Stream.device(self) -> edit D { @device }

// The buffer's size.
pub fn Stream.capacity(self) -> Capacity { @window.capacity() }

// Flushes, and then replaces the buffer with an empty one, even if the size is the same. What's
// left to read stays. If the flush fails, the buffer keeps its size, and you can call this again.
pub fn Stream.set_capacity(edit self, capacity: Capacity) fails Error {
  claim @view().is_same_as((old self).view()) and @position() == (old self).position()
  claim @capacity() == if succeeds { capacity } else { (old self).capacity() }
  claim succeeds == (@unsaved_size() == 0)
  claim if succeeds { @is_saved() and @window.is_blank() }
  claim if (old self).unsaved_size() == 0 { succeeds and identical(@device, old @device) }
  claim @has_pending_end == old @has_pending_end

  @flush()

  // Only a file can give again what was read ahead.
  ahead = if @device.is_seekable() { [] } else { @window.ahead() }
  @held.inherit(ahead)
  @backlog = ByteQueue.new()  // It may have grown as large as the old buffer.
  @window.advance(ahead.size)
  @window.resize(capacity)
  @read_ahead = ReadAhead.new(capacity)
}

fn Stream.flushes_by_line(self) -> Bool { @flush_byte != no_byte }

// What's left when a stream is ended. Had a stream on a pipe or a terminal gone on, it would have
// read `input`, then an end of the input if `has_end`, and then what the device gives.
pub data Parts<D: Device> { device: D, input: List<u8>, has_end: Bool }

// Ends the stream, without calling the device. Flush it first, or discard what's unsaved. A file
// still has its bytes, so it gives back no input and no end, and what was pushed back is forgotten.
pub fn Stream.into_parts(take self) -> Parts<D> {
  require @unsaved_size() == 0
  claim @view().kind is :unknown or result.device.view().contents == @view().contents
  claim if @view().is_channel() { @view().has_unread(result.device.view(), result.input) }
  claim if @device.is_seekable() { result.input.is_empty() and not result.has_end }
  claim identical(result.device, @device)

  if @device.is_seekable() {
    return Parts { device: take @device, input: [], has_end: false }
  }

  input = @held.waiting() + @window.ahead()
  Parts { device: take @device, input, has_end: @has_pending_end }
}
