// Writing to a stream. A byte is "taken" once it's on the device or in the buffer.

part of seekbuf

// If this fails, the byte wasn't taken.
pub inline fn Stream.write_byte(edit self, byte: u8) fails Error {
  claim if succeeds { @has_written(old self, [byte]) } else { @has_written(old self, []) }
  claim @position() == (old self).position_after(if succeeds { 1 } else { 0 })
  claim if succeeds and (old self).saves_each_line() and byte == '\n' { @unsaved_size() == 0 }

  if not (byte != @flush_byte and @window.try_write_byte(byte)) { @write_byte_slowly(byte) }
}

fn Stream.write_byte_slowly(edit self, byte: u8) fails Error {
  if not (byte != @flush_byte and @window.try_write([byte])) { @write_slowly([byte]) }
  @window.open_fast_bytes()
}

// If this fails, exactly the first `transferred` bytes were taken, and at least one wasn't. To
// retry, write the rest.
pub fn Stream.write(edit self, bytes: [u8]) fails Error {
  claim if succeeds { @position() == (old self).position_after(bytes.size) }
  claim if fails Error(error) {
    error.transferred < bytes.size and @position() == (old self).position_after(error.transferred)
  }

  claim if succeeds { @has_written(old self, bytes) }
  claim if succeeds and (old self).saves_each_line() { @has_saved_lines(bytes) }
  claim if fails Error(error) { @has_written(old self, bytes[..error.transferred]) }
  claim if succeeds and bytes.size >= @capacity() { @has_gone_directly(old self, bytes.size) }

  if @flushes_by_line() { return @write_by_line(bytes) }
  if not @window.try_write(bytes) { @write_slowly(bytes) }
}

fn Stream.write_by_line(edit self, bytes: [u8]) fails Error {
  if not (@device.is_seekable() or @window.can_extend(bytes.size) or @is_appending) {
    @make_way_for_output()
  }

  if @window.can_extend(bytes.size) { return @window.extend_by_line(edit @device, bytes) }
  can_wait = bytes.size < @window.capacity() and not bytes.has('\n')
  if not (can_wait and @window.try_write(bytes)) { @write_slowly(bytes) }
}

fn Stream.write_slowly(edit self, bytes: [u8]) fails Error {
  if @is_appending { @append(bytes) } else { @send_all(bytes) }
}

fn Stream.send_all(edit self, bytes: [u8]) fails Error {
  proved require not @is_appending

  var done: Size = 0
  while done < bytes.size {
    decreases bytes.size - done
    invariant if done == 0 {
      @window.direct_sizes == old @window.direct_sizes
    } else if bytes.size >= @capacity() {
      @has_gone_directly(old self, bytes.size)
    }

    invariant done <= bytes.size and @position() == (old self).position() + done
    invariant @has_written(old self, bytes[..done]) and @has_settings_of(old self)
    invariant if (old self).saves_each_line() and bytes.find_last('\n') is some(at) and at < done {
      @writes_at_cursor() and @has_saved_all_but(done - at - 1)
    }

    count = @send(bytes[done..]) catch fault { fail Error { fault, transferred: done } }

    // This piece and the ones before it add up to one write.
    proof writes_join(
      (old self).view().contents,
      (old self).position(),
      bytes[..done],
      bytes[done..][..count],
    )
    done += count
  }
}

// Writes all the unsaved bytes to the device. If it fails, the rest are kept for the next try.
pub fn Stream.flush(edit self) fails Error {
  claim @view().is_same_as((old self).view())
  claim if succeeds { @is_saved() }
  claim succeeds == (@unsaved_size() == 0)
  claim @position() == (old self).position()

  {
    if @is_appending { @save_backlog() } else { @window.save(edit @device) }
  } catch fault {
    fail Error { fault }
  }
}

// How many bytes a flush would write.
pub fn Stream.unsaved_size(self) -> Size {
  if @is_appending { @backlog.size() } else { @window.unsaved_size() }
}

// Gives up on the unsaved bytes, as when the device will never take them. The position stays.
pub fn Stream.discard_unsaved(edit self) {
  spec before = (old self).view()
  claim @unsaved_size() == 0 and @is_saved()
  claim identical(@device, old @device) and @position() == (old self).position()
  claim before.kind is :unknown or @view().kind == before.kind
  claim if before.is_channel() { @view().input == before.input }

  @backlog.clear()
  if @window.unsaved_size() > 0 { @window.slide() }
}

// Takes at least one of the bytes and returns how many, or fails and takes none.
fn Stream.send(edit self, bytes: [u8]) -> Size fails Fault {
  require not bytes.is_empty()
  proved require not @is_appending
  claim if succeeds { 0 < result <= bytes.size }
  claim if succeeds
      and (old self).saves_each_line()
      and bytes.find_last('\n') is some(at)
      and at < result {
    @unsaved_size() == 0
  }

  claim if succeeds and (old self).view().kind is not :unknown { @writes_at_cursor() }
  claim if succeeds and old (@writes_at_cursor() and @has_saved_all_but(@unsaved_size())) {
    @has_saved_all_but(old @unsaved_size() + result)
  }

  claim if succeeds { @has_written(old self, bytes[..result]) } else { @has_written(old self, []) }
  claim @position() == (old self).position() + if succeeds { result } else { 0 }
  claim if bytes.size >= @capacity() { @has_buffer_of(old self) }
  claim if succeeds and bytes.size >= @capacity() { @has_gone_directly(old self, bytes.size) }
  claim (old @window.direct_sizes).is_prefix_of(@window.direct_sizes)

  @turn_to_writing()
  if bytes.size >= @window.capacity() { return @window.write_directly(edit @device, bytes) }
  @window.make_room(edit @device)
  if not @flushes_by_line() { return @window.put(bytes) }
  line_break = bytes.find_last('\n') else return @window.put(bytes)
  if line_break > 0 { return @window.put(bytes[..line_break]) }

  // The last line break is only taken once it's on the device, so a line whose flush fails always
  // leaves its caller something to retry.
  @window.put_and_save(edit @device, '\n')
  1
}

fn Stream.turn_to_writing(edit self) fails Fault {
  proved require not @is_appending
  spec before = (old self).view()
  claim @has_written(old self, []) and @position() == (old self).position()
  claim if succeeds and before.kind is :file { @held.is_empty() }
  claim if before.is_channel() { succeeds and @window.is_clear_for_output() }
  claim succeeds or not (0 <= @position() <= 1 << 60)

  if @device.is_seekable() {
    @move_to(Position.of(@position()) else fail :out_of_range)
  } else {
    @make_way_for_output()
  }
}

// Input that was read ahead from a device that can't seek can't be read again, so it's held
// beside the window, to free that.
fn Stream.make_way_for_output(edit self) {
  proved require not @is_appending
  claim if (old self).view().is_channel() { @view() == (old self).view() }
  claim @position() == (old self).position() and @window.is_clear_for_output()

  if @window.unsaved_size() > 0 { return }
  @held.push_back(@window.ahead())
  @window.advance(@window.ahead().size)
  @window.slide()
  @window.open_fast_writes()
}
