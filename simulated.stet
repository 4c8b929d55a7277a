// Devices that live in memory, and a wrapper that makes any device misbehave on cue.

pub module

must only panic explicitly
must terminate

import ./byte_queue { ByteQueue }
import ./device_calls
import ./model { View }
import ./seekbuf { Device, Fault, Offset }

// A file on a disk that has room for `max_size` bytes.
pub data File { bytes: List<u8> = [], max_size: Size = 1 << 30 }

pub fn File.new(contents: [u8] = []) -> File { File { bytes: copy contents } }

pub File is Device {
  spec fn view(self) -> View { View { kind: :file, contents: @bytes } }

  fn is_seekable(self) -> Bool { true }

  fn read(edit self, at: Offset, edit into: [u8]) -> Size {
    if at >= @bytes.size { return 0 }
    count = min(into.size, @bytes.size - at)
    into[..count].copy_from(@bytes[at..at + count])
    count
  }

  fn write(edit self, at: Offset, bytes: [u8]) -> Size {
    if at >= @max_size { fail Fault.no_space }
    count = min(bytes.size, @max_size - at)
    if at >= @bytes.size {
      if at > @bytes.size { @bytes.grow_to(at, 0) }
      @bytes.extend(bytes[..count])
      return count
    }

    overlap = min(count, @bytes.size - at)
    @bytes[at..at + overlap].copy_from(bytes[..overlap])
    if overlap < count { @bytes.extend(bytes[overlap..count]) }
    count
  }

  fn size(edit self) -> Size { @bytes.size }

  fn write_at_end(edit self, bytes: [u8]) -> Size { @write(@bytes.size, bytes) }

  fn set_file_size(edit self, size: Size) {
    if size <= @bytes.size { return @bytes.truncate(size) }
    if size > @max_size { fail Fault.no_space }
    @bytes.grow_to(size, 0)
  }
}

// One end of a two-way pipe that never blocks. `send`, `receive` and `close` act as the far end.
// It can't be copied, since a copy of a stream's pipe would lack the input that the stream holds.
pub unique type Pipe {
  capacity: Size,
  incoming: ByteQueue = ByteQueue.new(),
  outgoing: List<u8> = [],
  is_closed: Bool = false,
} where outgoing.size <= capacity

// The pipe holds up to `capacity` bytes that the far end hasn't received.
pub fn Pipe.new(capacity: Size = 65_536) -> Pipe { Pipe { capacity } }

pub fn Pipe.send(edit self, bytes: [u8]) { @incoming.push_back(bytes) }

// Removes and returns what has been written to the pipe.
pub fn Pipe.receive(edit self) -> List<u8> { @outgoing.take() }

// From now on writes fail, and the input ends after what has been sent.
pub fn Pipe.close(edit self) { @is_closed = true }

pub Pipe is Device {
  spec fn view(self) -> View {
    View {
      kind: if @is_closed { :closed_pipe } else { :open_pipe },
      contents: @outgoing,
      input: @incoming.waiting(),
    }
  }

  fn is_seekable(self) -> Bool { false }

  fn read(edit self, _at: Offset, edit into: [u8]) -> Size {
    if @incoming.is_empty() and not @is_closed { fail Fault.would_block }
    @incoming.pop_into(edit into)
  }

  fn write(edit self, _at: Offset, bytes: [u8]) -> Size {
    if @is_closed { fail Fault.closed }
    if @outgoing.size == @capacity { fail Fault.would_block }
    count = min(bytes.size, @capacity - @outgoing.size)
    @outgoing.extend(bytes[..count])
    count
  }

  fn size(edit self) -> Size { fail Fault.not_seekable }
}

// A terminal that hands over its input a line at a time. Keys are queued in advance, and each line
// is echoed when the program first asks for it, as if it had been typed just then. Like a pipe, it
// can't be copied.
pub unique type Terminal {
  pub readonly screen: List<u8> = [],
  written: ProofOnly<List<u8>> = proof_only([]),  // The screen, without the echo.
  keys: ByteQueue = ByteQueue.new(),
  echoed_size: Size = 0,      // The first keys are what's left of the line that's being read.
  unfinished_size: Size = 0,  // The last keys have nothing to end their line yet.
} where echoed_size + unfinished_size <= keys.size()
  claim every i in 0..@echoed_size - 1 { @keys.waiting()[i] != end_key }

// Ctrl-D sends a line with no line break. On an empty line, it ends the input, but only once.
pub const end_key: u8 = 4

const line_ends = ascii_set_where(key => key == '\n' or key == end_key)

pub fn Terminal.new() -> Terminal { Terminal {} }

pub fn Terminal.type_keys(edit self, keys: [u8]) {
  @keys.push_back(keys)
  @unfinished_size = match keys.find_last_where(key => line_ends.has(key)) {
    some(at) => keys.size - at - 1
    none => @unfinished_size + keys.size
  }
}

spec fn typed_text(keys: [u8]) -> [u8] { keys.filter(key => key != end_key) }

// What a program gets of a line's keys.
fn text_of(line: [u8]) -> [u8] {
  if line.last() == end_key { line[..line.size - 1] } else { line }
}

pub Terminal is Device {
  spec fn view(self) -> View {
    View { kind: :terminal, contents: @written, input: typed_text(@keys.waiting()) }
  }

  fn is_seekable(self) -> Bool { false }

  fn read(edit self, _at: Offset, edit into: [u8]) -> Size {
    if @echoed_size == 0 {
      finished = @keys.waiting()[..@keys.size() - @unfinished_size]
      @echoed_size = (finished.find_in(line_ends) else fail Fault.would_block) + 1
      @screen.extend(text_of(@keys.waiting()[..@echoed_size]))
    }

    text = text_of(@keys.waiting()[..@echoed_size])
    count = min(text.size, into.size)
    into[..count].copy_from(text[..count])
    used = if count == text.size { @echoed_size } else { count }
    @keys.advance(used)
    @echoed_size -= used
    count
  }

  fn write(edit self, _at: Offset, bytes: [u8]) -> Size {
    claim @screen == old @screen + bytes

    @screen.extend(bytes)
    @written = proof_only(@written + bytes)
    bytes.size
  }

  fn size(edit self) -> Size { fail Fault.not_seekable }
}

pub type Limit = Int where it >= 1

// What happens to one call: it goes through, moves at most so many bytes, or fails.
pub type Outcome = normal | short(Limit) | fault(Fault)

// A transfer is recorded with any offset, and the number of bytes that were asked for.
pub type Call = read(Offset, Size) | write(Offset, Size) | size | set_size(Size) | append(Size)

// Passes calls on to another device, and records them. Each call uses up one planned outcome, and
// goes through when there are none left.
pub type Scripted<D: Device> { pub inner: D, pub calls: List<Call>, plan: Deque<Outcome> }

pub fn Scripted.new(take inner: D) -> Scripted<D> { Scripted { inner, calls: [], plan: Deque() } }

// Replaces the outcomes of the next calls.
pub fn Scripted.plan_next(edit self, outcomes: [Outcome]) {
  @plan.clear()
  for outcome in outcomes { @plan.push_back(outcome) }
}

// Records a call, and returns how many of the bytes that it asks for may move.
fn Scripted.admit(edit self, call: Call, wanted: Size) -> Size fails Fault {
  claim if succeeds { min(wanted, 1) <= result <= wanted }

  @calls.push(call)
  match @plan.pop_front() else :normal {
    :normal => wanted
    :short(limit) => min(wanted, limit)
    :fault(fault) => fail fault
  }
}

pub Scripted<D> is Device {
  spec fn view(self) -> View { @inner.view() }

  fn is_seekable(self) -> Bool { @inner.is_seekable() }

  fn read(edit self, at: Offset, edit into: [u8]) -> Size {
    count = @admit(:read(at, into.size), into.size)
    device_calls.read(edit @inner, at, edit into[..count])
  }

  fn write(edit self, at: Offset, bytes: [u8]) -> Size {
    count = @admit(:write(at, bytes.size), bytes.size)
    device_calls.write(edit @inner, at, bytes[..count])
  }

  fn size(edit self) -> Size {
    _ = @admit(:size, 0)
    device_calls.size(edit @inner)
  }

  fn write_at_end(edit self, bytes: [u8]) -> Size {
    count = @admit(:append(bytes.size), bytes.size)
    device_calls.write_at_end(edit @inner, bytes[..count])
  }

  fn set_file_size(edit self, size: Size) {
    _ = @admit(:set_size(size), 0)
    device_calls.set_file_size(edit @inner, size)
  }
}
