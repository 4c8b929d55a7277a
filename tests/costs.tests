// Small reads and writes are cheap, whatever state a stream is in: a run of them calls the device
// for each buffer's worth of bytes, and not for each piece.

import random { Rng }
import seekbuf { Capacity, Device, Flushing, Stream }
import seekbuf/simulated { File, Scripted }
import ./helpers { any_bytes, any_outcomes, pipe_with, terminal_with }

const buffers_in_run = 12
const max_steps = 8

// Returns a stream that any few calls have been made on. Its device will only fail for its own
// reasons from now on, and has no calls recorded.
fn used_stream<D: Device>(
  take device: D,
  capacity: Capacity,
  edit rng: Rng,
) -> Stream<Scripted<D>> {
  var stream = Stream.new(Scripted.new(device), capacity, Flushing.all[rng.below(2)])
  for _ in 0..rng.below(max_steps + 1) {
    var bytes = any_bytes(edit rng, rng.below(if rng.chance(0.3) { 2 * capacity } else { 4 }))
    {
      match rng.below(8) {
        0 => _ = stream.read(edit bytes)
        1 => _ = stream.peek(edit bytes)
        2 => stream.unread(bytes.first_items(stream.position()))
        3 | 4 => stream.write(bytes)
        5 => stream.flush()
        6 => stream.seek(bytes.size)
        else => stream.device().plan_next(any_outcomes(edit rng))
      }
    } catch _ {}
  }

  stream.device().plan_next([])
  stream.device().calls.clear()
  stream
}

fn expect_cheap_reads<D: Device>(take device: D, capacity: Capacity, edit rng: Rng) {
  var stream = used_stream(device, capacity, edit rng)
  end = stream.position() + buffers_in_run * capacity
  while stream.position() < end {
    var piece = List.filled(1 + rng.below(4), u8(0))
    match rng.below(6) {
      0 => _ = stream.read_byte()
      1 => _ = stream.read(edit piece)
      2 => _ = stream.read_some(edit piece)
      3 => _ = stream.read_until('\n', edit piece, max_bytes: 4)
      4 => _ = stream.peek_byte()
      else => _ = stream.peek(edit piece)
    }
  }

  // The run may start and end within a buffer, and each load may first try to send output.
  expect stream.device().calls.count(call => call is :read(_, _)) <= buffers_in_run + 2
  expect stream.device().calls.count(call => call is :write(_, _)) <= buffers_in_run + 2
}

fn expect_cheap_writes<D: Device>(take device: D, capacity: Capacity, edit rng: Rng) {
  var stream = used_stream(device, capacity, edit rng)
  end = stream.position() + buffers_in_run * capacity
  while stream.position() < end {
    if rng.chance(0.5) { stream.write_byte('x') } else { stream.write("xyz"[..rng.below(4)]) }
  }

  expect stream.device().calls.size <= buffers_in_run + 2
}

// More than the steps and the run can use up. It's one line, so a terminal can give any part of it.
fn long_line(capacity: Capacity) -> List<u8> {
  concat([List.filled((2 * max_steps + 2 * buffers_in_run) * capacity, u8('a')), "\n"])
}

test "small reads cost a call or two for each buffer, in any state" (seed: u64) {
  var rng = random.new(seed)
  capacity = 8 + rng.below(150)
  input = long_line(capacity)
  expect_cheap_reads(File.new(input), capacity, edit rng)
  expect_cheap_reads(terminal_with(input), capacity, edit rng)
  for room in [0, rng.below(2 * capacity), input.size] {
    expect_cheap_reads(pipe_with(input, room), capacity, edit rng)
  }
}

test "small writes cost a call for each buffer, in any state" (seed: u64) {
  var rng = random.new(seed)
  capacity = 8 + rng.below(150)
  input = long_line(capacity)
  expect_cheap_writes(File.new(input), capacity, edit rng)
  expect_cheap_writes(terminal_with(input), capacity, edit rng)
  expect_cheap_writes(pipe_with(input, room: input.size), capacity, edit rng)
}
