// Moving about in a stream, and the size of its file. A seek that fails changes nothing.

part of seekbuf

// The offset of the next byte. It's negative while bytes are pushed back before the start. On a
// device that can't seek, it's the number of bytes that have been read and written.
pub fn Stream.position(self) -> Int { @window.position() - @held.size() }

// Moves to an offset from 0 to 2^56, which may be past the end of the file. This never calls the
// device: if the offset is outside the buffer, the next read or write does what's needed.
pub fn Stream.seek(edit self, position: Int) fails Error {
  claim succeeds == (@device.is_seekable() and 0 <= position <= 1 << 56)
  claim if succeeds { @has_moved(old self, position) } else { identical(self, old self) }
  claim identical(@device, old @device) and @window.holds_same_as(old @window)

  if not @device.is_seekable() { fail Error { fault: :not_seekable } }
  offset = Size.of(position) else fail Error { fault: :out_of_range }
  if not @window.try_move_to(offset) { @move_to(offset) }
}

// Moves forward, or back if the distance is negative.
pub fn Stream.seek_by(edit self, distance: Int) fails Error {
  spec target = (old self).position() + distance
  claim succeeds == (@device.is_seekable() and 0 <= target <= 1 << 56)
  claim if succeeds { @has_moved(old self, target) } else { identical(self, old self) }
  claim identical(@device, old @device) and @window.holds_same_as(old @window)

  @seek_from(@position(), distance)
}

// Moves to the end of the file plus a distance. This asks the device for its size.
pub fn Stream.seek_from_end(edit self, distance: Int = 0) fails Error {
  spec before = (old self).view()
  claim if succeeds and before.kind is :file {
    @has_moved(old self, before.contents.size + distance)
  }

  claim if fails {
    @view().is_same_as(before) and @position() == (old self).position()
  }

  @seek_from(@size(), distance)
}

// The size that the file will have once it's flushed.
pub fn Stream.size(edit self) -> Offset fails Error {
  claim @view().is_same_as((old self).view()) and @position() == (old self).position()
  claim if succeeds and (old self).view().kind is :file { result == @view().contents.size }

  if not @device.is_seekable() { fail Error { fault: :not_seekable } }
  saved_size = device_calls.size(edit @device) catch fault { fail Error { fault } }
  max(saved_size + @backlog.size(), @window.unsaved_extent())
}

// Cuts the file or adds zeros to it, at once. The size is from 0 to 2^56, and unsaved bytes before
// it stay unsaved. The position stays too, but what was pushed back is forgotten, as by a seek.
// An appending stream saves first, since its bytes have no offset yet.
pub fn Stream.set_size(edit self, size: Int) fails Error {
  spec before = (old self).view()
  claim @position() == (old self).position()
  claim if succeeds and before.kind is :file {
    @view() == View { kind: :file, contents: resized(before.contents, size) }.at(@position())
  }

  claim if fails { @view().is_same_as(before) }

  // Only an appending stream saves anything, and it saves everything.
  claim if succeeds and (old self).appends() { @unsaved_size() == 0 }
  claim if succeeds and before.kind is :file and not (old self).appends() {
    @device.view().contents == resized((old @device).view().contents, size)
  }

  claim if not (old @device.is_seekable() and 0 <= size <= 1 << 56 and (old self).position() >= 0) {
    fails and identical(self, old self)
  }

  if not @device.is_seekable() { fail Error { fault: :not_seekable } }
  new_size = Size.of(size) else fail Error { fault: :out_of_range }
  position = Position.of(@position()) else fail Error { fault: :out_of_range }
  if @is_appending { @flush() }
  device_calls.set_file_size(edit @device, new_size) catch fault { fail Error { fault } }
  @held.clear()
  @window.cut(new_size, position)
}

fn Stream.seek_from(edit self, base: Int, distance: Int) fails Error {
  @seek(base.checked_add(distance) else fail Error { fault: :out_of_range })
}

fn Stream.move_to(edit self, position: Position) {
  @read_ahead.move_to(edit @window, position)
  @held.clear()
}
