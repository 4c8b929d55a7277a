// Takes random steps on a stream over a device that can't seek, while that device transfers too
// little or fails, and compares what each end gets with what the other end gave.

import random { Rng }
import seekbuf { Capacity, Device, Error, Fault, Flushing, Offset, Stream }
import seekbuf/simulated { Pipe, Scripted, Terminal, end_key }
import ./helpers { any_bytes, any_capacity, any_outcomes, read_after_ending, read_up_to }

// A device whose input the test supplies.
trait Channel: Device {
  supply(edit self, bytes: [u8])

  // Makes room for more output.
  drain(edit self)
}

Pipe is Channel {
  fn supply(edit self, bytes: [u8]) { @send(bytes) }
  fn drain(edit self) { _ = @receive() }
}

Terminal is Channel {
  fn supply(edit self, bytes: [u8]) { @type_keys(bytes) }
  fn drain(edit self) {}
}

// Notes what a scripted device takes, and how its latest call failed.
type Tap<D: Device> { scripted: Scripted<D>, written: List<u8> = [], fault: Fault? = none }

Tap<D> is Device {
  fn is_seekable(self) -> Bool { false }

  fn read(edit self, at: Offset, edit into: [u8]) -> Size {
    expect not into.is_empty()
    @fault = none
    @scripted.read(at, edit into) catch fault {
      @fault = fault
      fail fault
    }
  }

  fn write(edit self, at: Offset, bytes: [u8]) -> Size {
    expect not bytes.is_empty()
    @fault = none
    count = @scripted.write(at, bytes) catch fault {
      @fault = fault
      fail fault
    }

    @written.extend(bytes[..count])
    count
  }

  fn size(edit self) -> Size { panic("a device that can't seek isn't asked for its size") }
}

// A stream, and what its two ends should see. In `to_read`, an `end_key` is an end of the input.
unique type Exchange<D: Channel> {
  stream: Stream<Tap<D>>,
  capacity: Capacity,
  flushing: Flushing,
  to_read: List<u8> = [],
  unsaved: List<u8> = [],
  position: Int = 0,
  is_line_empty: Bool = true,
}

fn Exchange.new(take device: D, capacity: Capacity, edit rng: Rng) -> Exchange<D> {
  flushing = Flushing.all[rng.below(2)]
  stream = Stream.new(Tap { scripted: Scripted.new(device) }, capacity, flushing)
  Exchange { stream, capacity, flushing }
}

fn Exchange.supply(edit self, bytes: [u8]) {
  @stream.device().scripted.inner.supply(bytes)
  for byte in bytes {
    if byte != end_key or @is_line_empty { @to_read.push(byte) }
    @is_line_empty = byte == end_key or byte == '\n'
  }
}

// A stream may only fail because its device did.
fn Exchange.note_failure(edit self, error: Error) {
  expect @stream.device().fault.take() == error.fault
}

// These are the next bytes, and there are only fewer than were wanted at an end of the input.
fn Exchange.note_seen(self, bytes: [u8], wanted: Size) {
  expect @to_read.starts_with(bytes) and not bytes.has(end_key)
  expect bytes.size == wanted or (bytes.size < wanted and @to_read.get(bytes.size) == end_key)
}

// A read that returns nothing uses up an end of the input.
fn Exchange.note_read(edit self, bytes: [u8], wanted: Size) {
  @note_seen(bytes, wanted)
  @to_read.remove_range(0, max(bytes.size, min(wanted, 1)))
  @position += bytes.size
}

fn Exchange.read_byte(edit self) {
  found = @stream.read_byte() catch error { return @note_failure(error) }
  if found is some(byte) { @note_read([byte], 1) } else { @note_read([], 1) }
}

fn Exchange.read(edit self, size: Size) {
  var into = List.filled(size, u8(0))
  count = @stream.read(edit into) catch error {
    @note_read(into[..error.transferred], error.transferred)
    return @note_failure(error)
  }

  @note_read(into[..count], size)
}

fn Exchange.read_some(edit self, size: Size) {
  var into = List.filled(size, u8(0))
  @stream.device().scripted.calls.clear()
  count = @stream.read_some(edit into) catch error { return @note_failure(error) }
  expect @stream.device().scripted.calls.count(call => call is :read(_, _)) <= 1
  @note_read(into[..count], max(count, min(size, 1)))
}

fn Exchange.read_line(edit self, max_bytes: Size) {
  var line = List<u8>()
  count = @stream.read_until('\n', edit line, max_bytes) catch error {
    expect line.size == error.transferred and not line.has('\n')
    @note_read(line, line.size)
    return @note_failure(error)
  }

  expect count == line.size <= max_bytes and line.find_or_end('\n') >= count - 1
  @note_read(line, if line.has('\n') { count } else { max_bytes })
}

fn Exchange.peek_byte(edit self) {
  found = @stream.peek_byte() catch error { return @note_failure(error) }
  if found is some(byte) { @note_seen([byte], 1) } else { @note_seen([], 1) }
}

fn Exchange.peek(edit self, size: Size) {
  var into = List.filled(size, u8(0))
  count = @stream.peek(edit into) catch error { return @note_failure(error) }
  @note_seen(into[..count], size)
}

fn Exchange.unread(edit self, bytes: [u8]) {
  if bytes is [byte] { @stream.unread_byte(byte) } else { @stream.unread(bytes) }
  @to_read = bytes + @to_read
  @position -= bytes.size
}

fn Exchange.write(edit self, bytes: [u8]) {
  taken = {
    if bytes is [byte] { @stream.write_byte(byte) } else { @stream.write(bytes) }
    bytes.size
  } catch error {
    expect error.transferred < bytes.size
    @note_failure(error)
    error.transferred
  }

  @unsaved.extend(bytes[..taken])
  @position += taken
  @note_saved()
  if @flushing is :each_line and bytes.find_last('\n') is some(at) and at < taken {
    expect @unsaved.size < taken - at
  }
}

fn Exchange.flush(edit self) {
  @stream.flush() catch error { return @note_failure(error) }
  expect @stream.device().written == @unsaved
}

fn Exchange.discard_unsaved(edit self) {
  @note_saved()
  @stream.discard_unsaved()
  @unsaved.clear()
}

// The device gets the output in order, and the stream holds the rest.
fn Exchange.note_saved(edit self) {
  saved = @stream.device().written.take()
  expect @unsaved.starts_with(saved)
  @unsaved.remove_range(0, saved.size)
  expect @stream.unsaved_size() == @unsaved.size
}

// Fails a line's save at its last byte, and pushes back the byte before that, which the buffer
// still holds. Single steps seldom line up like this.
fn Exchange.push_back_saved_output(edit self) {
  @stream.device().scripted.plan_next([:short(@unsaved.size + 1), :fault(:io_error)])
  @write("a\n")
  @unread("a")
}

fn Exchange.take_any_step(edit self, edit rng: Rng) {
  size = rng.below(if rng.chance(0.3) { 2 * @capacity + 2 } else { 3 })
  match rng.below(34) {
    0..=5 => @supply(any_bytes(edit rng, size))
    6 | 7 => @stream.device().scripted.inner.drain()
    8 | 9 => @read(size)
    10 | 11 => @read_byte()
    12 | 13 => @read_some(size)
    14..=16 => @read_line(if rng.chance(0.5) { size } else { 1000 })
    17 | 18 => @peek(size)
    19 => @peek_byte()
    20 | 21 => @unread(any_bytes(edit rng, size))
    22..=27 => @write(any_bytes(edit rng, size))
    28 | 29 => @flush()
    30 => @discard_unsaved()
    31 => @push_back_saved_output()
    else => @stream.device().scripted.plan_next(any_outcomes(edit rng))
  }

  @note_saved()
  expect @stream.position() == @position
}

// With no more faults planned, all of the output gets through.
fn Exchange.finish_output(edit self) {
  @stream.device().scripted.plan_next([])
  for _ in 0..=@capacity {
    @stream.flush() catch error { expect error.fault == :would_block }
    @stream.device().scripted.inner.drain()
  }

  @note_saved()
  expect @unsaved.is_empty()
}

// `read_until` only takes its fast path in a buffer of more than 128 bytes.
const capacities: List<Capacity> = [1, 2, 3, 5, 8, 32, 300]

test "whatever fails, each end of a pipe gets every byte once and in order" (seed: u64) {
  var rng = random.new(seed)
  for capacity in capacities {
    var exchange = Exchange.new(Pipe.new(1 + rng.below(max(40, 2 * capacity))), capacity, edit rng)
    for _ in 0..300 { exchange.take_any_step(edit rng) }
    exchange.finish_output()
    exchange.stream.device().scripted.inner.close()
    expect read_up_to(edit exchange.stream, exchange.to_read.size + 1) == exchange.to_read
  }
}

// Pushed-back bytes keep the fast reads closed, so this reader uses them up between other steps.
test "so does a pipe that's mostly read by lines, through a large buffer" (seed: u64) {
  var rng = random.new(seed)
  for capacity in [129 + rng.below(300), 8192] {
    var exchange = Exchange.new(Pipe.new(), capacity, edit rng)
    for _ in 0..6 {
      exchange.read(exchange.to_read.size)
      exchange.supply(any_bytes(edit rng, 600))
      for _ in 0..rng.below(30) { exchange.read_line(100 + rng.below(100)) }
      exchange.take_any_step(edit rng)
      exchange.read_line(1000)
      exchange.note_saved()
    }

    exchange.finish_output()
  }
}

test "so does a terminal, and each end of its input is reported once" (seed: u64) {
  var rng = random.new(seed)
  for capacity in capacities {
    var exchange = Exchange.new(Terminal.new(), capacity, edit rng)
    for _ in 0..300 {
      while rng.chance(0.1) { exchange.supply([end_key]) }
      exchange.take_any_step(edit rng)
    }

    exchange.finish_output()
    exchange.supply([end_key, end_key])
    while not exchange.to_read.is_empty() {
      exchange.note_read(read_up_to(edit exchange.stream, 50), 50)
    }

    expect exchange.stream.read_byte() fails Error { fault: :would_block, .. }
  }
}

// Ends a stream after a few steps, and checks that the next reader gets all that was left to read.
fn end_midway<D: Channel>(take device: D, capacity: Capacity, edit rng: Rng, extra_byte: u8) {
  var exchange = Exchange.new(device, capacity, edit rng)
  for _ in 0..rng.below(40) {
    while rng.chance(0.2) { exchange.supply([extra_byte]) }
    exchange.take_any_step(edit rng)
  }

  exchange.discard_unsaved()
  exchange.stream.device().scripted.plan_next([])
  exchange.supply("\n")  // A terminal keeps an unfinished line to itself.
  size = exchange.to_read.size + 1
  expect read_after_ending(take exchange.stream, size) == exchange.to_read
}

test "whenever a stream is ended, the next reader gets what it would have read" (seed: u64) {
  var rng = random.new(seed)
  for capacity in capacities {
    for _ in 0..4 {
      end_midway(Pipe.new(rng.below(2 * capacity)), capacity, edit rng, extra_byte: 'a')
      end_midway(Terminal.new(), capacity, edit rng, extra_byte: end_key)
    }
  }
}

fn Exchange.set_capacity(edit self, capacity: Capacity) {
  @stream.device().scripted.calls.clear()
  {
    @stream.set_capacity(capacity)
    @capacity = capacity
    expect @stream.device().written == @unsaved
  } catch error {
    @note_failure(error)
  }

  @note_saved()
  expect @stream.capacity() == @capacity and @stream.position() == @position
  expect @stream.device().scripted.calls.all(call => call is :write(_, _))
}

// Changes the buffer's size between steps, and then checks that all the input is still there.
fn keep_resizing<D: Channel>(take device: D, edit rng: Rng, extra_byte: u8) {
  var exchange = Exchange.new(device, any_capacity(edit rng), edit rng)
  for _ in 0..300 {
    while rng.chance(0.1) { exchange.supply([extra_byte]) }
    exchange.take_any_step(edit rng)
    if rng.chance(0.2) { exchange.set_capacity(any_capacity(edit rng)) }
  }

  exchange.finish_output()
  exchange.supply("\n")
  size = exchange.to_read.size + 1
  expect read_after_ending(take exchange.stream, size) == exchange.to_read
}

test "changing the buffer's size loses no byte in either direction, and no end" (seed: u64) {
  var rng = random.new(seed)
  keep_resizing(Pipe.new(1 + rng.below(100)), edit rng, extra_byte: 'a')
  keep_resizing(Terminal.new(), edit rng, extra_byte: end_key)
}
