// Tying a prompt's output to an input.

part of seekbuf

// An input device with an output stream tied to it. The tie is beneath the input's buffer, so every
// kind of read honors it, and a read that the buffer can answer flushes nothing.
pub unique type Tied<D: Device, O: Device> { pub input: D, pub output: Stream<O> }

pub Tied<D, O> is Device {
  spec fn view(self) -> View { @input.view() }

  fn is_seekable(self) -> Bool { @input.is_seekable() }

  fn read(edit self, at: Offset, edit into: [u8]) -> Size {
    // No output is lost, and the input is left alone unless all of the output is on its device.
    claim @output.view().is_same_as((old self).output.view())
    claim @output.is_saved() or (fails and identical(@input, old @input))

    @output.flush() catch error { fail error.fault }
    @wait_for_input(at, edit into)
  }

  fn write(edit self, at: Offset, bytes: [u8]) -> Size {
    device_calls.write(edit @input, at, bytes)
  }

  fn size(edit self) -> Size { device_calls.size(edit @input) }

  fn write_at_end(edit self, bytes: [u8]) -> Size { device_calls.write_at_end(edit @input, bytes) }

  fn set_file_size(edit self, size: Size) { device_calls.set_file_size(edit @input, size) }
}

fn Tied.wait_for_input(edit self, at: Offset, edit into: [u8]) -> Size fails Fault {
  proved require @output.unsaved_size() == 0  // Tied output is flushed before input waits.

  device_calls.read(edit @input, at, edit into)
}

// Returns this stream, with all that it has buffered, as one that flushes `output` before each read
// from its device. If that flush fails, so does the read. Write to it as `device().output`.
pub fn Stream.tie<D: Device, O: Device>(take self, take output: Stream<O>) -> Stream<Tied<D, O>> {
  claim result.has_settings_of(self)
  claim result.view() == @view() and result.position() == @position()
  claim identical(result.device.output, output)

  (detached, input) = @swap_device(NoDevice {})
  (tied, _) = detached.swap_device(Tied { input, output })
  tied
}

// Returns the input and the output as separate streams again.
pub fn untie<I: Device, O: Device>(take tied: Stream<Tied<I, O>>) -> (Stream<I>, Stream<O>) {
  claim result.0.has_settings_of(tied)
  claim result.0.view() == tied.view() and result.0.position() == tied.position()
  claim identical(result.1, tied.device.output)

  (detached, device) = tied.swap_device(NoDevice {})
  Tied { input, output } = take device
  (untied, _) = detached.swap_device(input)
  (untied, output)
}

// Returns the same stream over another device, which may be of another type, and the old device.
fn Stream.swap_device<D: Device, E: Device>(take self, take device: E) -> (Stream<E>, D) {
  stream = Stream {
    device,
    window: take @window,
    read_ahead: @read_ahead,
    held: take @held,
    is_appending: @is_appending,
    backlog: take @backlog,
    flush_byte: @flush_byte,
    has_pending_end: @has_pending_end,
  }

  (stream, take @device)
}

// Takes a device's place while that's being wrapped or unwrapped. It's never called.
type NoDevice {}

NoDevice is Device {
  fn is_seekable(self) -> Bool { false }
  fn read(edit self, _at: Offset, edit _into: [u8]) -> Size { fail Fault.unsupported }
  fn write(edit self, _at: Offset, _bytes: [u8]) -> Size { fail Fault.unsupported }
  fn size(edit self) -> Size { fail Fault.unsupported }
}
