import random { Rng }
import seekbuf { Capacity, Device, Error, Flushing, Offset, Parts, Stream }
import seekbuf/simulated { File, Outcome, Pipe, Scripted, Terminal, end_key }

pub fn open_file(
  contents: [u8],
  capacity: Capacity,
  flushing: Flushing = :when_full,
) -> Stream<Scripted<File>> {
  Stream.new(Scripted.new(File.new(contents)), capacity, flushing)
}

pub fn open_log(
  contents: [u8],
  capacity: Capacity = 8192,
  flushing: Flushing = :when_full,
) -> Stream<Scripted<File>> {
  Stream.new(Scripted.new(File.new(contents)), capacity, flushing, :append)
}

pub fn pipe_with(input: [u8], room: Size = 65_536) -> Pipe {
  var pipe = Pipe.new(room)
  pipe.send(input)
  pipe
}

pub fn terminal_with(keys: [u8]) -> Terminal {
  var terminal = Terminal.new()
  terminal.type_keys(keys)
  terminal
}

pub fn open_pipe(
  input: [u8],
  capacity: Capacity,
  room: Size = 100,
  flushing: Flushing = :when_full,
) -> Stream<Scripted<Pipe>> {
  Stream.new(Scripted.new(pipe_with(input, room)), capacity, flushing)
}

pub fn open_terminal(keys: [u8], capacity: Capacity) -> Stream<Terminal> {
  Stream.new(terminal_with(keys), capacity)
}

// Returns what one call of the device reads.
pub fn read_once<D: Device>(edit device: D, at: Offset, size: Size) -> List<u8> {
  var into = List.filled(size, u8(0))
  into.truncate(device.read(at, edit into))
  into
}

// Returns the next `size` bytes, or all that are left.
pub fn read_up_to<D: Device>(edit stream: Stream<D>, size: Size) -> List<u8> {
  var into = List.filled(size, u8(0))
  into.truncate(stream.read(edit into))
  into
}

// Returns the next `size` bytes, or as many as are ready. An `end_key` is an end of the input.
pub fn read_with_ends<D: Device>(edit stream: Stream<D>, size: Size) -> List<u8> {
  var input = List<u8>()
  while input.size < size {
    byte = stream.read_byte() catch Error { fault: :would_block, .. } { break }
    input.push(byte else end_key)
  }

  input
}

// Ends the stream, and returns the same of what the next reader gets.
pub fn read_after_ending<D: Device>(take stream: Stream<D>, size: Size) -> List<u8> {
  Parts { device, input, has_end } = stream.into_parts()
  held = if has_end { input + [end_key] } else { input }
  var next = Stream.new(device)
  held + read_with_ends(edit next, size - held.size)
}

// There are few different bytes, so that line breaks and repeats are common.
pub fn any_bytes(edit rng: Rng, size: Size) -> List<u8> {
  List.filled_by(size, _ => "abcde\n"[rng.below(6)])
}

// Most are small, so that steps often reach past them.
pub fn any_capacity(edit rng: Rng) -> Capacity {
  1 + rng.below(if rng.chance(0.8) { 8 } else { 200 })
}

pub fn any_outcomes(edit rng: Rng) -> List<Outcome> {
  List.filled_by(rng.below(8), _ => match rng.below(5) {
    0 => Outcome.fault(:io_error)
    1 => Outcome.fault(:would_block)
    2 => Outcome.normal
    else => Outcome.short(1 + rng.below(4))
  })
}

// The faults that a test has planned for a device. A stream may only fail because its device did,
// so each failure has to use one up.
pub type PlannedFaults { left: Int = 0 }

pub fn PlannedFaults.new() -> PlannedFaults { PlannedFaults {} }

pub fn PlannedFaults.plan(edit self, edit device: Scripted<File>, outcomes: [Outcome]) {
  device.plan_next(outcomes)
  @left = outcomes.count(outcome => outcome is :fault(_))
}

pub fn PlannedFaults.note_failure(edit self) {
  @left -= 1
  expect @left >= 0
}
