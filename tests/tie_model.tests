// Takes random steps on an input and on the output that's tied to it, while both of their devices
// transfer too little or fail.

import random { Rng }
import seekbuf { Device, Flushing, Stream, Tied, untie }
import seekbuf/simulated { File, Scripted, Terminal }
import ./helpers { any_bytes, any_capacity, any_outcomes, pipe_with, terminal_with }

const input_size = 2000

unique type Dialog<D: Device> {
  stream: Stream<Tied<Scripted<D>, Scripted<Terminal>>>,
  to_read: List<u8>,
  prompts: List<u8> = [],
}

fn Dialog.prompt(edit self, bytes: [u8]) {
  edit output = @stream.device().output
  taken = {
    if bytes is [byte] { output.write_byte(byte) } else { output.write(bytes) }
    bytes.size
  } catch error {
    error.transferred
  }

  @prompts.extend(bytes[..taken])
}

// Reads or peeks in any way, and returns the bytes that it used up.
fn Dialog.read_somehow(edit self, edit rng: Rng, size: Size) -> List<u8> {
  var into = List.filled(size, u8(0))
  match rng.below(6) {
    0 => into.truncate(@stream.read(edit into) catch error { error.transferred })
    1 => into.truncate(@stream.read_some(edit into) catch _ { 0 })
    2 => {
      into.clear()
      _ = @stream.read_until('\n', edit into, size) catch _ { 0 }
    }
    3 => {
      byte = @stream.read_byte() catch _ { return [] }
      return [byte else panic("the input is longer than the test")]
    }
    4 => {
      byte = @stream.peek_byte() catch _ { return [] }
      expect byte == @to_read.first()
      return []
    }
    else => {
      count = @stream.peek(edit into) catch _ { return [] }
      expect count == size and @to_read.starts_with(into)
      return []
    }
  }

  into
}

// A read that asked the input first would be caught here, whenever its flush then failed.
fn Dialog.ask(edit self, edit rng: Rng, size: Size) {
  @stream.device().input.calls.clear()
  bytes = @read_somehow(edit rng, size)
  expect @to_read.starts_with(bytes)
  @to_read.remove_range(0, bytes.size)
  if not @stream.device().input.calls.is_empty() {
    expect @stream.device().output.device().inner.screen == @prompts
  }
}

fn Dialog.take_any_step(edit self, edit rng: Rng) {
  size = rng.below(if rng.chance(0.3) { 20 } else { 3 })
  match rng.below(10) {
    0..=3 => @ask(edit rng, size)
    4..=6 => @prompt(any_bytes(edit rng, size))
    7 => {
      bytes = any_bytes(edit rng, size)
      @stream.unread(bytes)
      @to_read = bytes + @to_read
    }
    8 => @stream.device().input.plan_next(any_outcomes(edit rng))
    else => @stream.device().output.device().plan_next(any_outcomes(edit rng))
  }

  shown_size = @prompts.size - @stream.device().output.unsaved_size()
  expect @stream.device().output.device().inner.screen == @prompts[..shown_size]
}

// The input has nothing to save, so changing its buffer can't fail, and leaves the output alone.
fn Dialog.change_a_buffer(edit self, edit rng: Rng) {
  capacity = any_capacity(edit rng)
  if rng.chance(0.5) {
    return @stream.device().output.set_capacity(capacity) catch _ {}
  }

  @stream.device().output.device().calls.clear()
  @stream.set_capacity(capacity)
  expect @stream.device().output.device().calls.is_empty()
}

fn converse<D: Device>(take device: D, take to_read: List<u8>, edit rng: Rng, is_resizing: Bool) {
  capacities = [1, 2, 3, 8, 32, 300]
  flushing = Flushing.all[rng.below(2)]
  output = Stream.new(Scripted.new(Terminal.new()), capacities[rng.below(6)], flushing)
  input = Stream.new(Scripted.new(device), capacities[rng.below(6)])
  var dialog = Dialog { stream: input.tie(output), to_read }
  for _ in 0..200 {
    if is_resizing and rng.chance(0.2) { dialog.change_a_buffer(edit rng) }
    dialog.take_any_step(edit rng)
  }

  var (reader, writer) = untie(take dialog.stream)
  reader.device().plan_next([])
  writer.device().plan_next([])
  writer.flush()
  expect reader.read_byte() == dialog.to_read.first()
  expect writer.device().inner.screen == dialog.prompts
}

test "whatever fails, every prompt is shown once, and before the input is asked" (seed: u64) {
  var rng = random.new(seed)
  for is_resizing in [false, true] {
    text = any_bytes(edit rng, input_size)
    converse(pipe_with(text), text, edit rng, is_resizing)
    converse(terminal_with(text), text, edit rng, is_resizing)
    converse(File.new(text), text, edit rng, is_resizing)
  }
}
