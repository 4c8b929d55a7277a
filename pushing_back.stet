// Pushing bytes back, to be read next.

part of seekbuf

// Makes this the next byte to be read.
pub inline fn Stream.unread_byte(edit self, byte: u8) {
  claim @view().has_unread((old self).view(), [byte])
  claim @position() == (old self).position() - 1 and identical(@device, old @device)

  if not @window.try_unread_byte(byte) { @unread([byte]) }
}

// Makes these the next bytes to be read, in their order, and moves the position back by as many.
// They needn't be the ones that were read, and never change the file. Seeking or writing in a file
// forgets them.
pub fn Stream.unread(edit self, bytes: [u8]) {
  claim @view().has_unread((old self).view(), bytes)
  claim @position() == (old self).position() - bytes.size
  claim identical(@device, old @device) and @window.holds_same_as(old @window)

  // An unsaved byte can't stand in for one of these. It may be discarded, or be a pipe's output.
  @put_back(bytes, @window.saved_size_behind())
}

// Moves the cursor back over at most `max_step` bytes that match, and pushes back the rest.
fn Stream.put_back(edit self, bytes: [u8], max_step: Size) {
  claim if old (max_step <= @window.saved_size_behind() or @view().kind is :file) {
    @view().has_unread((old self).view(), bytes)
  }

  claim @position() == (old self).position() - bytes.size
  claim identical(@device, old @device) and @window.holds_same_as(old @window)

  matched = if @held.is_empty() { @window.step_back(bytes.last_items(max_step)) } else { 0 }
  if matched == bytes.size { return }
  @window.close_fast_paths()  // They know nothing of the held input.
  @held.push_front(bytes[..bytes.size - matched])
}
