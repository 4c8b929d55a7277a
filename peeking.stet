// Looking ahead. A peek that the buffer can't answer reads the bytes, and then gives them back.

part of seekbuf

// Returns the next byte without using it up, or none at the end of the input.
pub inline fn Stream.peek_byte(edit self) -> u8? fails Error {
  spec before = (old self).view()
  claim @view().is_same_as(before) and @position() == (old self).position()
  claim if succeeds {
    if result is some(byte) { before.starts_with([byte]) } else { before.may_end_after(0) }
  }

  claim if 0 < (old self).buffered_size() { succeeds and identical(@device, old @device) }

  @window.try_peek_byte() else @peek_byte_slowly()
}

fn Stream.peek_byte_slowly(edit self) -> u8? fails Error {
  var one = [u8(0); 1]
  if @peek(edit one) == 0 { none } else { one[0] }
}

// Like `read`, but the bytes are still there to be read, even if it fails. `into` may be larger
// than the buffer. If it fails, `into` may hold anything.
pub fn Stream.peek(edit self, edit into: [u8]) -> Size fails Error {
  spec before = (old self).view()
  claim @view().is_same_as(before)
  claim if succeeds { before.starts_with(into[..result]) }
  claim if succeeds { result == into.size or before.may_end_after(result) }
  claim @position() == (old self).position()
  claim if into.size <= (old self).buffered_size() { succeeds and identical(@device, old @device) }

  if @window.try_peek(edit into) { into.size } else { @peek_slowly(edit into) }
}

fn Stream.peek_slowly(edit self, edit into: [u8]) -> Size fails Error {
  if @held.is_empty() { return @read_and_undo(edit into) }

  // These are copied last, so that a peek which keeps failing doesn't copy them each time.
  held_size = min(@held.size(), into.size)
  count = if held_size < into.size { @peek_past_held(edit into[held_size..]) } else { 0 }
  into[..held_size].copy_from(@held.waiting()[..held_size])
  held_size + count
}

// Peeks at what comes after the held input, which is set aside meanwhile.
fn Stream.peek_past_held(edit self, edit into: [u8]) -> Size fails Error {
  spec before = (old self).view()
  spec held = old @held.waiting()
  claim @view().is_same_as(before) and held.is_prefix_of(@held.waiting())
  claim @held.size() >= old @held.size()
  claim if succeeds { result <= into.size }
  claim if succeeds { before.starts_with(held + into[..result]) }
  claim if succeeds {
    result == into.size or before.may_end_after(held.size + result)
  }

  claim @position() == (old self).position()
  claim if into.size <= old @window.ahead().size { succeeds and identical(@device, old @device) }

  set_aside = replace(edit @held, HeldInput.new())
  count = @read_and_undo(edit into) catch error {
    @restore_held(set_aside)
    fail error
  }

  @restore_held(set_aside)
  count
}

// Whatever has come to be held since goes after those bytes.
fn Stream.restore_held(edit self, take set_aside: HeldInput) {
  claim @view().has_unread((old self).view(), set_aside.waiting())
  claim @held.waiting() == set_aside.waiting() + old @held.waiting()

  @window.close_fast_paths()
  newer = replace(edit @held, set_aside)
  @held.push_back(newer.waiting())
}

// Peeks while no input is held.
fn Stream.read_and_undo(edit self, edit into: [u8]) -> Size fails Error {
  claim if succeeds { result <= into.size }

  count = @read_fully(edit into) catch error {
    @undo_read(into[..error.transferred])
    fail Error { fault: error.fault }
  }

  @undo_read(into[..count])
  count
}

// Gives back bytes that were just read, with no held input before them. So a file's are its
// own, and the cursor may move back over them even if they're unsaved.
fn Stream.undo_read(edit self, bytes: [u8]) {
  claim @view().has_unread((old self).view(), bytes)
  claim @position() == (old self).position() - bytes.size

  if @device.is_seekable() { @put_back(bytes, bytes.size) } else { @unread(bytes) }
}
