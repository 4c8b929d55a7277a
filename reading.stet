// Reading from a stream.

part of seekbuf

// A load that can't use the window has to clear new memory first. This keeps that quick, however
// large the buffer is and however little input has arrived.
const max_side_load = 8192

// Returns the next byte, or none at the end of the input.
pub inline fn Stream.read_byte(edit self) -> u8? fails Error {
  spec before = (old self).view()
  claim if fails {
    @view().is_same_as(before) and @position() == (old self).position()
  }

  claim if succeeds {
    match result {
      some(byte) => @view().has_read(before, [byte]) and @position() == (old self).position() + 1
      none => @view().is_same_as(before)
        and before.may_end_after(0)
        and @position() == (old self).position()
    }
  }

  claim if 0 < (old self).buffered_size() { succeeds and identical(@device, old @device) }

  @window.try_read_byte() else @read_byte_slowly()
}

fn Stream.read_byte_slowly(edit self) -> u8? fails Error {
  var one = [u8(0); 1]
  if @read(edit one) == 0 { none } else { one[0] }
}

// Fills `into`, and returns how many bytes it filled, which is fewer only at the end of the input.
// If it fails, the first `transferred` bytes of `into` have been read.
pub inline fn Stream.read(edit self, edit into: [u8]) -> Size fails Error {
  spec buffered = (old self).buffered_size()
  spec before = (old self).view()
  claim if succeeds { @view().has_read(before, into[..result]) }
  claim if succeeds { result == into.size or before.may_end_after(result) }
  claim if fails Error(error) { @view().has_read(before, into[..error.transferred]) }
  claim if succeeds { @position() == (old self).position() + result }
  claim if fails Error(error) { @position() == (old self).position() + error.transferred }
  claim if into.size <= (old self).buffered_size() { succeeds and identical(@device, old @device) }
  claim if succeeds and result > buffered and into.size - buffered >= @capacity() {
    @has_gone_directly(old self, into.size - buffered)
  }

  if into.is_empty() or @window.try_read(edit into) { return into.size }
  @report(@receive_all(edit into))
}

// Like `read`, but returns as soon as it has any bytes, and so reads from the device at most once.
pub fn Stream.read_some(edit self, edit into: [u8]) -> Size fails Error {
  spec before = (old self).view()
  claim if succeeds { @view().has_read(before, into[..result]) } else { @view().is_same_as(before) }
  claim if succeeds and result == 0 < into.size { before.may_end_after(0) }
  claim @position() == (old self).position() + if succeeds { result } else { 0 }
  claim if into.size <= (old self).buffered_size() { succeeds and identical(@device, old @device) }
  claim if into.size >= @capacity() { @has_buffer_of(old self) }
  claim if succeeds and (old self).buffered_size() == 0 < result and into.size >= @capacity() {
    @has_gone_directly(old self, into.size)
  }

  if into.is_empty() or @window.try_read(edit into) { return into.size }
  @report(@receive(edit into)) catch fault { fail Error { fault } }
}

// Appends bytes to `into`, up to and including the delimiter, and returns how many. It stops
// without one at the end of the input, or after `max_bytes`. If it fails, what it had read stays in
// `into`, so calling it again with the same list finishes the job. The count and `max_bytes` are
// for one call, so such a retry may return 0 with a last line in the list.
pub fn Stream.read_until(
  edit self,
  delimiter: u8,
  edit into: List<u8>,
  max_bytes: Size = 1 << 56,
) -> Size fails Error {
  spec before = (old self).view()
  spec kept = old into.size
  claim (old into).is_prefix_of(into) and @view().has_read(before, into[kept..])
  claim @position() == (old self).position() + into.size - kept
  claim every i in kept..into.size - 1 { into[i] != delimiter }
  claim if succeeds { result == into.size - kept <= max_bytes }
  claim if succeeds {
    (result > 0 and into.last() == delimiter) or result == max_bytes or before.may_end_after(result)
  }

  claim if fails Error(error) {
    error.transferred == into.size - kept and not into[kept..].has(delimiter)
  }

  @window.try_read_until(delimiter, edit into, max_bytes)
    else @read_until_slowly(delimiter, edit into, max_bytes)
}

fn Stream.read_until_slowly(edit self, delimiter: u8, edit into: List<u8>, max_bytes: Size) -> Size
    fails Error {
  spec before = (old self).view()
  spec kept = old into.size
  claim (old into).is_prefix_of(into) and @view().has_read(before, into[kept..])
  claim @position() == (old self).position() + into.size - kept
  claim every i in kept..into.size - 1 { into[i] != delimiter }
  claim if succeeds { result == into.size - kept <= max_bytes }
  claim if succeeds {
    (result > 0 and into.last() == delimiter) or result == max_bytes or before.may_end_after(result)
  }

  claim if fails Error(error) {
    error.transferred == into.size - kept and not into[kept..].has(delimiter)
  }

  var done: Size = 0
  while done < max_bytes {
    ready = @ready().first_items(max_bytes - done)
    if ready.is_empty() {
      var one = [u8(0); 1]
      count = @look_and_receive(edit one) catch fault { fail Error { fault, transferred: done } }
      if count == 0 { return @report(done) }
      into.push(one[0])
      done += 1
    } else {
      count = min(ready.find_or_end(delimiter) + 1, ready.size)
      into.extend(ready[..count])
      @use_up(count)
      done += count
    }

    if into.last() == delimiter { break }
  }

  done
}

// Returns the next byte without using it up, or none at the end of the input.
pub inline fn Stream.peek_byte(edit self) -> u8? fails Error {
  spec before = (old self).view()
  claim @view().is_same_as(before) and @position() == (old self).position()
  claim if succeeds {
    if result is some(byte) { before.starts_with([byte]) } else { before.may_end_after(0) }
  }

  claim if 0 < (old self).buffered_size() { succeeds and identical(@device, old @device) }

  @window.try_peek_byte() else @peek_byte_slowly()
}

fn Stream.peek_byte_slowly(edit self) -> u8? fails Error {
  var one = [u8(0); 1]
  if @peek(edit one) == 0 { none } else { one[0] }
}

// Like `read`, but the bytes are still there to be read, even if it fails. `into` may be larger
// than the buffer. If it fails, `into` may hold anything.
pub fn Stream.peek(edit self, edit into: [u8]) -> Size fails Error {
  spec before = (old self).view()
  claim @view().is_same_as(before)
  claim if succeeds { before.starts_with(into[..result]) }
  claim if succeeds { result == into.size or before.may_end_after(result) }
  claim @position() == (old self).position()
  claim if into.size <= (old self).buffered_size() { succeeds and identical(@device, old @device) }

  if @window.try_peek(edit into) { into.size } else { @peek_slowly(edit into) }
}

fn Stream.peek_slowly(edit self, edit into: [u8]) -> Size fails Error {
  spec before = (old self).view()
  claim @view().is_same_as(before)
  claim if succeeds { before.starts_with(into[..result]) }
  claim if succeeds { result == into.size or before.may_end_after(result) }
  claim @position() == (old self).position()
  claim if into.size <= (old self).buffered_size() { succeeds and identical(@device, old @device) }

  if @held.is_empty() { return @read_and_undo(edit into) }

  // These are copied last, so that a peek which keeps failing doesn't copy them each time.
  held_size = min(@held.size(), into.size)
  count = if held_size < into.size { @peek_past_held(edit into[held_size..]) } else { 0 }
  into[..held_size].copy_from(@held.waiting()[..held_size])
  held_size + count
}

// Peeks at what comes after the held input, which is set aside meanwhile.
fn Stream.peek_past_held(edit self, edit into: [u8]) -> Size fails Error {
  spec before = (old self).view()
  spec held = old @held.waiting()
  claim @view().is_same_as(before) and held.is_prefix_of(@held.waiting())
  claim @held.size() >= old @held.size()
  claim if succeeds { result <= into.size }
  claim if succeeds { before.starts_with(held + into[..result]) }
  claim if succeeds {
    result == into.size or before.may_end_after(held.size + result)
  }

  claim @position() == (old self).position()
  claim if into.size <= old @window.ahead().size { succeeds and identical(@device, old @device) }

  set_aside = replace(edit @held, HeldInput.new())
  count = @read_and_undo(edit into) catch error {
    @restore_held(set_aside)
    fail error
  }

  @restore_held(set_aside)
  count
}

// Whatever has come to be held since goes after those bytes.
fn Stream.restore_held(edit self, take set_aside: HeldInput) {
  claim @view().has_unread((old self).view(), set_aside.waiting())
  claim @held.waiting() == set_aside.waiting() + old @held.waiting()

  @window.close_fast_paths()
  newer = replace(edit @held, set_aside)
  @held.push_back(newer.waiting())
}

fn Stream.read_and_undo(edit self, edit into: [u8]) -> Size fails Error {
  spec before = (old self).view()
  claim @view().is_same_as(before)
  claim if succeeds { result <= into.size }
  claim if succeeds { before.starts_with(into[..result]) }
  claim if succeeds { result == into.size or before.may_end_after(result) }
  claim @position() == (old self).position()
  claim if into.size <= (old self).buffered_size() { succeeds and identical(@device, old @device) }

  count = @receive_all(edit into) catch error {
    @undo_read(into[..error.transferred])
    fail Error { fault: error.fault }
  }

  @undo_read(into[..count])
  count
}

// Gives back bytes that were just read, with no held input before them. So a file's are its
// own, and the cursor may move back over them even if they're unsaved.
fn Stream.undo_read(edit self, bytes: [u8]) {
  claim @view().has_unread((old self).view(), bytes)
  claim @position() == (old self).position() - bytes.size

  if @device.is_seekable() { @put_back(bytes, bytes.size) } else { @unread(bytes) }
}

// Makes this the next byte to be read.
pub inline fn Stream.unread_byte(edit self, byte: u8) {
  claim @view().has_unread((old self).view(), [byte])
  claim @position() == (old self).position() - 1 and identical(@device, old @device)

  if not @window.try_unread_byte(byte) { @unread([byte]) }
}

// Makes these the next bytes to be read, in their order, and moves the position back by as many.
// They needn't be the ones that were read, and never change the file. Seeking or writing in a file
// forgets them.
pub fn Stream.unread(edit self, bytes: [u8]) {
  claim @view().has_unread((old self).view(), bytes)
  claim @position() == (old self).position() - bytes.size
  claim identical(@device, old @device) and @window.holds_same_as(old @window)

  // An unsaved byte can't stand in for one of these. It may be discarded, or be a pipe's output.
  @put_back(bytes, @window.saved_size_behind())
}

// Moves the cursor back over at most `max_step` bytes that match, and pushes back the rest.
fn Stream.put_back(edit self, bytes: [u8], max_step: Size) {
  claim if old (max_step <= @window.saved_size_behind() or @view().kind is :file) {
    @view().has_unread((old self).view(), bytes)
  }

  claim @position() == (old self).position() - bytes.size
  claim identical(@device, old @device) and @window.holds_same_as(old @window)

  matched = if @held.is_empty() { @window.step_back(bytes.last_items(max_step)) } else { 0 }
  if matched == bytes.size { return }
  @window.close_fast_paths()  // They know nothing of the held input.
  @held.push_front(bytes[..bytes.size - matched])
}

// Passes on the count that a read is about to return. A count of 0 uses up the end of the input.
fn Stream.report(edit self, count: Size) -> Size {
  if count == 0 { @has_pending_end = false }
  count
}

fn Stream.receive_all(edit self, edit into: [u8]) -> Size fails Error {
  spec buffered = (old self).buffered_size()
  spec before = (old self).view()
  claim if succeeds { @view().has_read(before, into[..result]) }
  claim if succeeds { result == into.size or before.may_end_after(result) }
  claim if fails Error(error) { @view().has_read(before, into[..error.transferred]) }
  claim if fails Error(error) { error.transferred < into.size }
  claim if succeeds { result <= into.size }
  claim if succeeds { @position() == (old self).position() + result }
  claim if fails Error(error) { @position() == (old self).position() + error.transferred }
  claim if into.size <= (old self).buffered_size() { succeeds and identical(@device, old @device) }
  claim if succeeds and result > buffered and into.size - buffered >= @capacity() {
    @has_gone_directly(old self, into.size - buffered)
  }

  var done = 0
  while done < into.size {
    invariant if done <= buffered {
      @buffered_size() == buffered - done
        and identical(@device, old @device)
        and @window.direct_sizes == old @window.direct_sizes
    } else if into.size - buffered >= @capacity() {
      @has_gone_directly(old self, into.size - buffered)
    }

    count = @look_and_receive(edit into[done..]) catch fault {
      fail Error { fault, transferred: done }
    }

    if count == 0 { return done }
    done += count
  }

  into.size
}

// Like `receive`, but if this is the reader's second step back in a row, it first loads what's
// before the position. Should that stop short, `receive` calls the device again.
fn Stream.look_and_receive(edit self, edit into: [u8]) -> Size fails Fault {
  require not into.is_empty()
  spec before = (old self).view()
  claim if succeeds { @view().has_read_some(before, into[..result]) }
  claim if fails { @view().is_same_as(before) }
  claim if succeeds { result <= into.size }
  claim if succeeds { @position() == (old self).position() + result }
  claim if fails { @position() == (old self).position() }
  claim if (old self).buffered_size() > 0 {
    succeeds
      and result > 0
      and identical(@device, old @device)
      and @buffered_size() == (old self).buffered_size() - result
      and @window.direct_sizes == old @window.direct_sizes
  }

  claim if into.size >= @capacity() { @has_buffer_of(old self) }
  claim if succeeds and (old self).buffered_size() == 0 < result and into.size >= @capacity() {
    @has_gone_directly(old self, into.size)
  }

  claim (old @window.direct_sizes).is_prefix_of(@window.direct_sizes)

  if @read_ahead.is_going_back(@window, into.size) and @held.is_empty() {
    if @is_appending { @save_backlog() }
    @read_ahead.load_behind(edit @window, edit @device, into.size)
  }

  @receive(edit into)
}

// Fills the start of `into`, which isn't empty. Returns 0 only at the end of the input.
fn Stream.receive(edit self, edit into: [u8]) -> Size fails Fault {
  require not into.is_empty()
  spec before = (old self).view()
  claim if succeeds { @view().has_read_some(before, into[..result]) }
  claim if fails { @view().is_same_as(before) }
  claim @position() == (old self).position() + if succeeds { result } else { 0 }
  claim if succeeds { result <= into.size }
  claim if (old self).buffered_size() > 0 {
    succeeds
      and result > 0
      and identical(@device, old @device)
      and @buffered_size() == (old self).buffered_size() - result
      and @window.direct_sizes == old @window.direct_sizes
  }

  claim if into.size >= @capacity() { @has_buffer_of(old self) }
  claim if succeeds and (old self).buffered_size() == 0 < result and into.size >= @capacity() {
    @has_gone_directly(old self, into.size)
  }

  claim (old @window.direct_sizes).is_prefix_of(@window.direct_sizes)

  if not @ready().is_empty() { return @copy_ready(edit into) }
  if @device.is_seekable() {
    if @is_appending { @save_backlog() }
    return @fetch(edit into)
  }

  if @has_pending_end { return 0 }
  count = @fetch_after_output(edit into)
  @has_pending_end = count == 0
  count
}

// Reads from the device once.
fn Stream.fetch(edit self, edit into: [u8]) -> Size fails Fault {
  spec before = (old self).view()
  spec is_due = (old self).buffered_size() == 0 < into.size
    and old @backlog.is_empty()
    and (before.kind is :file or old @window.is_blank())
  claim if is_due {
    if succeeds {
      @view().has_read_some(before, into[..result])
    } else {
      @view().is_same_as(before)
    }
  }

  claim @position() == (old self).position() + if succeeds { result } else { 0 }
  claim if succeeds { result <= into.size }
  claim if into.size >= @capacity() { @has_buffer_of(old self) }
  claim if succeeds and into.size >= @capacity() { @has_gone_directly(old self, into.size) }
  claim (old @window.direct_sizes).is_prefix_of(@window.direct_sizes)

  if into.size >= @window.capacity() {
    return @read_ahead.read_directly(edit @window, edit @device, edit into)
  }

  @read_ahead.load(edit @window, edit @device, into.size)

  // What's read from a file is often patched.
  if @device.is_seekable() and not @is_appending { @window.open_fast_writes() }
  @copy_ready(edit into)
}

// The other end of a pipe may be waiting for our output before it sends any more. But it may also
// be waiting for us to read before it takes any more, so a blocked write mustn't block a read.
fn Stream.fetch_after_output(edit self, edit into: [u8]) -> Size fails Fault {
  spec before = (old self).view()
  claim if (old self).buffered_size() == 0 < into.size and before.is_channel() {
    if succeeds {
      @view().has_read_some(before, into[..result])
    } else {
      @view().is_same_as(before)
    }
  }

  claim @position() == (old self).position() + if succeeds { result } else { 0 }
  claim if succeeds { result <= into.size }
  claim if into.size >= @capacity() { @has_buffer_of(old self) }
  claim if succeeds and into.size >= @capacity() { @has_gone_directly(old self, into.size) }
  claim (old @window.direct_sizes).is_prefix_of(@window.direct_sizes)

  @window.save(edit @device) catch :would_block { return @fetch_past_output(edit into) }
  @window.slide()
  @fetch(edit into)
}

// Output has the window, so what's read ahead is held beside it.
fn Stream.fetch_past_output(edit self, edit into: [u8]) -> Size fails Fault {
  load_size = min(@window.capacity(), max_side_load)
  if into.size >= load_size { return @window.read_past_unsaved(edit @device, edit into) }
  loaded = @window.load_past_unsaved(edit @device, load_size)
  count = min(into.size, loaded.size)
  into[..count].copy_from(loaded[..count])
  @unread(loaded[count..])
  count
}

fn Stream.copy_ready(edit self, edit into: [u8]) -> Size {
  claim result == min(into.size, (old self).ready().size)
  claim if result > 0 or not (old self).holds_output() {
    @view().has_read((old self).view(), into[..result])
  }

  claim @position() == (old self).position() + result
  claim result <= into.size
  claim @buffered_size() == (old self).buffered_size() - result

  ready = @ready()
  count = min(ready.size, into.size)
  into[..count].copy_from(ready[..count])
  @use_up(count)
  count
}

// The next run of bytes that can be read without the device.
fn Stream.ready(self) -> [u8] {
  if @held.is_empty() { @window.ahead() } else { @held.waiting() }
}

// Moves past the start of that run.
fn Stream.use_up(edit self, count: Size) {
  require count <= @ready().size
  claim if count > 0 or not (old self).holds_output() {
    @view().has_read((old self).view(), (old self).ready()[..count])
  }

  claim @position() == (old self).position() + count

  if @held.is_empty() {
    @window.advance(count)
    @window.open_fast_reads()
  } else {
    @held.advance(count)
  }
}
