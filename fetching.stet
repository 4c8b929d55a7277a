// Getting input from the device, once the stream has none left.

part of seekbuf

// A load that can't use the window has to clear new memory first. This keeps that quick, however
// large the buffer is and however little input has arrived.
const max_side_load = 8192

// If this is the reader's second step back in a row, loads what's before the position. Should that
// stop short, the read that follows calls the device again.
fn Stream.load_if_going_back(edit self, wanted: Size) fails Fault {
  claim @view().is_same_as((old self).view()) and @position() == (old self).position()
  claim if (old self).buffered_size() > 0 or wanted >= @capacity() {
    succeeds and identical(self, old self)
  }

  if @read_ahead.is_going_back(@window, wanted) and @held.is_empty() {
    if @is_appending { @save_backlog() }
    @read_ahead.load_behind(edit @window, edit @device, wanted)
  }
}

// Reads from the device once: straight into `into` if that's large, or else through the window.
fn Stream.fetch_from_device(edit self, edit into: [u8]) -> Size fails Fault {
  spec before = (old self).view()
  spec is_due = (old self).buffered_size() == 0 < into.size
    and old @backlog.is_empty()
    and (before.kind is :file or old @window.is_blank())
  claim if is_due {
    if succeeds {
      @view().has_read_some(before, into[..result])
    } else {
      @view().is_same_as(before)
    }
  }

  claim @position() == (old self).position() + if succeeds { result } else { 0 }
  claim if succeeds { result <= into.size }
  claim if into.size >= @capacity() { @has_buffer_of(old self) }
  claim if succeeds and into.size >= @capacity() { @has_gone_directly(old self, into.size) }
  claim (old @window.direct_sizes).is_prefix_of(@window.direct_sizes)

  if into.size >= @window.capacity() {
    return @read_ahead.read_directly(edit @window, edit @device, edit into)
  }

  @read_ahead.load(edit @window, edit @device, into.size)

  // What's read from a file is often patched.
  if @device.is_seekable() and not @is_appending { @window.open_fast_writes() }
  @copy_ready(edit into)
}

// The other end of a pipe may be waiting for our output before it sends any more. But it may also
// be waiting for us to read before it takes any more, so a blocked write mustn't block a read.
fn Stream.fetch_after_output(edit self, edit into: [u8]) -> Size fails Fault {
  spec before = (old self).view()
  claim if (old self).buffered_size() == 0 < into.size and before.is_channel() {
    if succeeds {
      @view().has_read_some(before, into[..result])
    } else {
      @view().is_same_as(before)
    }
  }

  claim @position() == (old self).position() + if succeeds { result } else { 0 }
  claim if succeeds { result <= into.size }
  claim if into.size >= @capacity() { @has_buffer_of(old self) }
  claim if succeeds and into.size >= @capacity() { @has_gone_directly(old self, into.size) }
  claim (old @window.direct_sizes).is_prefix_of(@window.direct_sizes)

  @window.save(edit @device) catch :would_block { return @fetch_past_output(edit into) }
  @window.slide()
  @fetch_from_device(edit into)
}

// Output has the window, so what's read ahead is held beside it.
fn Stream.fetch_past_output(edit self, edit into: [u8]) -> Size fails Fault {
  load_size = min(@window.capacity(), max_side_load)
  if into.size >= load_size { return @window.read_past_unsaved(edit @device, edit into) }
  loaded = @window.load_past_unsaved(edit @device, load_size)
  count = min(into.size, loaded.size)
  into[..count].copy_from(loaded[..count])
  @unread(loaded[count..])
  count
}
