// What a stream holds, as its user sees it. Only claims use this.

part of seekbuf

// The contents include what's unsaved, and the input includes what's pushed back or read ahead.
// A new stream has its device's kind, and each call claims to keep that. So none of the states
// that make it unknown can arise, unless someone else changes the device.
pub spec fn Stream.view(self) -> View {
  device = @device.view()
  buffered = @window.view(device)
  if device.kind is :file {
    // A fast write would go at the cursor, and not where the pushed-back bytes begin.
    if @window.has_fast_writes() and not @held.is_empty() { return View {} }
    if buffered.kind is :file and not @backlog.is_empty() {
      contents = device.contents + @backlog.waiting()
      input = @held.waiting() + bytes_from(contents, @window.position())
      return View { kind: :file, contents, input }
    }
  } else if @is_appending or (@has_pending_end and not device.may_end_after(0)) {
    return View {}
  }

  View { ..buffered, input: @held.waiting() + buffered.input }
}

// Whether the window is given over to a pipe's or a terminal's output.
spec fn Stream.holds_output(self) -> Bool {
  @view().is_channel() and (@unsaved_size() > 0 or @window.has_fast_writes())
}

// Whether it's on a file, and was opened for appending.
pub spec fn Stream.appends(self) -> Bool { @is_appending }

// Where a write that takes so many bytes leaves the position.
pub spec fn Stream.position_after(self, count: Int) -> Int {
  if @is_appending { @position() } else { @position() + count }
}

// These bytes were taken, once.
pub spec fn Stream.has_written(self, before: Stream<D>, bytes: [u8]) -> Bool {
  if before.is_appending { @has_appended(before, bytes) } else { @has_put(before, bytes) }
}

// They come after all of the file's bytes, and what was pushed back is still there.
spec fn Stream.has_appended(self, before: Stream<D>, bytes: [u8]) -> Bool {
  now = @view()
  was = before.view()
  was.kind is :unknown
    or (now.kind is :file
      and now.contents == was.contents + bytes
      and @held.waiting() == before.held.waiting())
}

// On a file, they're at the position, and reading carries on after them. A write that takes nothing
// may leave what was pushed back, or forget it.
spec fn Stream.has_put(self, before: Stream<D>, bytes: [u8]) -> Bool {
  now = @view()
  was = before.view()
  reads_on = now.input == bytes_from(now.contents, @position())
    or (bytes.size == 0 and now.input == was.input)
  now.has_written(was, before.position(), bytes)
    and (was.kind is not :file or (reads_on and (bytes.size == 0 or before.position() >= 0)))
}

// The file is unchanged, and the next bytes are its own at that position.
pub spec fn Stream.has_moved(self, before: Stream<D>, position: Int) -> Bool {
  @position() == position and @view().is_same_as(before.view().at(position))
}

// The device has all of the contents.
pub spec fn Stream.is_saved(self) -> Bool {
  @view().kind is :unknown or @device.view().contents == @view().contents
}

pub spec fn Stream.saves_each_line(self) -> Bool {
  @flush_byte == '\n' and @view().kind is not :unknown
}

spec fn Stream.writes_at_cursor(self) -> Bool {
  @view().is_channel() or (@view().kind is :file and @held.is_empty())
}

pub spec fn Stream.has_settings_of<D: Device, E: Device>(self, other: Stream<E>) -> Bool {
  @capacity() == other.capacity()
    and @flush_byte == other.flush_byte
    and @is_appending == other.is_appending
}

// At most the last `count` bytes that were written are unsaved.
pub spec fn Stream.has_saved_all_but(self, count: Int) -> Bool {
  if @is_appending { @backlog.size() <= count } else { @window.has_saved_all_but(count) }
}

// After a write of these bytes, nothing is unsaved up to any of their line breaks.
pub spec fn Stream.has_saved_lines(self, bytes: [u8]) -> Bool {
  every i in 0..bytes.size { bytes[i] != '\n' or @has_saved_all_but(bytes.size - i - 1) }
}

// Whether the buffer has this part of a file.
pub spec fn Stream.buffers(self, at: Int, size: Int) -> Bool { @window.holds(at, size) }

// How many of the next bytes are held or are in the buffer.
pub spec fn Stream.buffered_size(self) -> Int { @held.size() + @window.ahead().size }

// No byte has passed through the buffer.
pub spec fn Stream.has_buffer_of(self, before: Stream<D>) -> Bool {
  @window.has_bytes_of(before.window)
}

// The first direct transfer since `before` handed the device so much of the caller's memory.
pub spec fn Stream.has_gone_directly(self, before: Stream<D>, size: Int) -> Bool {
  @window.direct_sizes.get(before.window.direct_sizes.size) == size
}
