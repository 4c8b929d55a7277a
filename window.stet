// The buffer: a window on the device's bytes, with a cursor in it.
//
//     0      unsaved_start   unsaved_end     valid_end     capacity
//     |----------|===============|---------------|.............|
//
// Every byte before valid_end is what a reader should see at that offset. The device may not have
// the unsaved ones yet. There's only one unsaved range, so two writes to different parts of the
// window are saved by one call, along with the valid bytes between them.
//
// Most calls take a fast path, which compares the cursor with one limit and stores as little as it
// can. Each limit is 0 while its path is closed. Closing one is always safe, since the general path
// opens it again.

part window_view

import ./device_calls { append_some, read_some, write_some }
import ./model { View, bytes_from, overwritten }
import ./seekbuf { Capacity, Device, Error, Fault, Offset }
import ./short

// No seek goes past 2^56, so it takes an exabyte of transfers to run out of these.
pub type Position = Int where 0 <= it <= 1 << 60

fn to_position(offset: Int) -> Position {
  Position.of(offset) else panic("the position is past 2^60")
}

pub type Window {
  bytes: List<u8>,
  start: Position = 0,  // Where bytes[0] belongs on the device.
  cursor: Size = 0,
  unsaved_start: Size = 0,
  unsaved_end: Size = 0,

  // The valid bytes reach to here or to unsaved_end, whichever is further. So a write that adds to
  // them has only one end to move.
  settled_end: Size = 0,

  // While the position is outside the valid bytes, this is its distance from `start`, and the
  // cursor is 0. A cursor that can't be negative saves every fast path a comparison.
  pub readonly detour: Int where -(1 << 60) <= it <= 1 << 60 = 0,

  read_limit: Size = 0,
  write_limit: Size = 0,

  // For `try_write_byte`, which ends the unsaved range at the cursor without looking at it. So
  // whatever empties that range, or moves the cursor back, has to close this.
  byte_limit: Size = 0,
  last_write_size: Size = 0,

  // The size of each piece of a caller's memory that the device has been handed.
  pub readonly direct_sizes: ProofOnly<List<Int>> = proof_only([]),
}
  where bytes.size >= 1,
    start + detour >= 0,
    unsaved_start <= unsaved_end <= bytes.size,
    cursor <= bytes.size,
    cursor <= max(settled_end, unsaved_end),  // A write never leaves a gap.
    read_limit <= settled_end <= bytes.size,
    write_limit <= bytes.size,
    byte_limit <= bytes.size,
    byte_limit == 0 or unsaved_end <= cursor
  claim @detour == 0 or @cursor + @read_limit + @write_limit + @byte_limit == 0
  claim @byte_limit == 0 or @unsaved_start < @unsaved_end

pub fn Window.new(capacity: Capacity) -> Window { Window { bytes: List.filled(capacity, u8(0)) } }

pub fn Window.capacity(self) -> Size { @bytes.size }

pub fn Window.position(self) -> Offset { @start + @cursor + @detour }

fn Window.valid_end(self) -> Size { max(@settled_end, @unsaved_end) }

pub fn Window.unsaved_size(self) -> Size { @unsaved_end - @unsaved_start }

// The size that the file has to have for the unsaved bytes to fit in it.
pub fn Window.unsaved_extent(self) -> Offset {
  if @unsaved_size() == 0 { 0 } else { @start + @unsaved_end }
}

// The valid bytes from the cursor on.
pub fn Window.ahead(self) -> [u8] {
  if @detour == 0 { @bytes[@cursor..@valid_end()] } else { [] }
}

// The position may be outside the window, which stays where it is until a transfer needs it.
pub fn Window.move_to(edit self, position: Position) {
  index = position - @start
  @byte_limit = 0
  if 0 <= index <= @valid_end() {
    (@cursor, @detour) = (index, 0)
  } else {
    @close_fast_paths()
    (@cursor, @detour) = (0, index)
  }
}

pub fn Window.advance(edit self, count: Size) {
  require count <= @ahead().size

  @cursor += count
}

// How far the cursor can move back without passing an unsaved byte.
pub fn Window.saved_size_behind(self) -> Size {
  if @unsaved_size() == 0 or @cursor <= @unsaved_start { return @cursor }
  max(@cursor - @unsaved_end, 0)
}

// Moves back over as much of the end of `bytes` as matches what's before the cursor, and returns
// how far it moved.
pub fn Window.step_back(edit self, bytes: [u8]) -> Size {
  claim result <= bytes.size

  count = @bytes[..@cursor].common_suffix(bytes).size
  (@cursor, @byte_limit) = (@cursor - count, 0)
  count
}

// Whether more bytes can be added at the position without leaving a gap in the valid part.
pub fn Window.has_room(self) -> Bool { @detour == 0 and @cursor < @bytes.size }

// Empties the window, and moves it so that it starts at the position. Unsaved bytes are lost.
pub fn Window.slide(edit self) {
  claim @cursor == 0 and @detour == 0 and @unsaved_end == 0

  @close_fast_paths()
  (@start, @cursor, @detour) = (to_position(@position()), 0, 0)
  (@settled_end, @unsaved_start, @unsaved_end) = (0, 0, 0)
}

// Slides, and gives the old memory back for new.
pub fn Window.resize(edit self, capacity: Capacity) {
  @slide()
  @bytes = List.filled(capacity, u8(0))
}

// Forgets the bytes that are past a file's new size, even unsaved ones, and moves to the position.
pub fn Window.cut(edit self, size: Size, position: Position) {
  kept = max(size - @start, 0)
  @close_fast_paths()
  (@cursor, @settled_end) = (0, min(@settled_end, kept))
  (@unsaved_start, @unsaved_end) = (min(@unsaved_start, kept), min(@unsaved_end, kept))
  @move_to(position)
}

// Stores as many of the bytes as fit at the cursor, moves past them, and returns their number.
pub fn Window.put(edit self, bytes: [u8]) -> Size {
  require @has_room()
  claim @position() == old @position() + result
  claim every device: View {
    if device.kind is :file or (old self).is_clear_for_output() {
      @view(device).has_written((old self).view(device), old @position(), bytes[..result])
    }
  }

  claim @cursor == old @cursor + result
  claim @unsaved_end == @cursor
    or (old @unsaved_start < old @unsaved_end and @cursor < old @unsaved_end)
  claim result == min(bytes.size, @bytes.size - old @cursor)

  count = min(bytes.size, @bytes.size - @cursor)
  @bytes[@cursor..@cursor + count].copy_from(bytes[..count])
  @mark_unsaved(@cursor + count)
  @open_fast_writes()
  count
}

// Moves the cursor past bytes that were just stored, anywhere in the window.
inline fn Window.mark_unsaved(edit self, end: Size) {
  require @cursor <= end <= @bytes.size
  proved require @detour == 0

  if @unsaved_start == @unsaved_end {
    (@settled_end, @unsaved_start, @unsaved_end) = (@valid_end(), @cursor, end)
  } else {
    (@unsaved_start, @unsaved_end) = (min(@unsaved_start, @cursor), max(@unsaved_end, end))
  }

  @cursor = end
}

// Writes the unsaved bytes to the device. The range shrinks after every call, so after a failure it
// holds exactly what the device hasn't taken.
pub fn Window.save<D: Device>(edit self, edit device: D) fails Fault {
  spec before = (old self).view((old device).view())
  claim @view(device.view()).is_same_as(before) and @position() == old @position()
  claim if fails or before.kind is :file {
    @differs_by_saving(old self)
      and device.view().has_written(
        (old device).view(),
        old (@start + @unsaved_start),
        @bytes[old @unsaved_start..@unsaved_start],
      )
  }

  claim if fails and before.is_channel() { @write_limit == 0 }
  claim succeeds == (@unsaved_start == @unsaved_end)
  claim @unsaved_end <= @cursor or old @unsaved_end > old @cursor
  claim @cursor <= old @cursor and (@detour == 0 or old @detour != 0)
  claim if fails {
    @cursor == old @cursor
      and @unsaved_end == old @unsaved_end
      and @read_limit == old @read_limit
      and @byte_limit == 0
  }

  if @unsaved_start == @unsaved_end { return }
  @byte_limit = 0

  // If this fails, the saved bytes stay in the window, where pushing back may make input of them.
  if not device.is_seekable() { @write_limit = 0 }
  while @unsaved_start < @unsaved_end {
    decreases @unsaved_end - @unsaved_start

    at = @start + @unsaved_start
    @unsaved_start += write_some(edit device, at, @bytes[@unsaved_start..@unsaved_end])
  }

  if not device.is_seekable() {
    @slide()  // Its next output gets a whole window.
    @open_fast_writes()
  }
}

// Makes sure that bytes can be added at the cursor. Using the room that the window has left keeps
// what's already in it within reach.
pub fn Window.make_room<D: Device>(edit self, edit device: D) fails Fault {
  claim if old @has_room() {
    succeeds and identical(self, old self) and identical(device, old device)
  }

  claim @view(device.view()).is_same_as((old self).view((old device).view()))
  claim @position() == old @position()
  claim if succeeds { @has_room() }

  if @has_room() { return }
  @save(edit device)
  @slide()
}

// Stores one byte at the cursor and saves the window. If that fails, the byte is taken out again.
pub fn Window.put_and_save<D: Device>(edit self, edit device: D, byte: u8) fails Fault {
  require @has_room()
  spec before = (old self).view((old device).view())
  claim @position() == old @position() + if succeeds { 1 } else { 0 }
  claim if before.kind is :file or (old self).is_clear_for_output() {
    if succeeds {
      @view(device.view()).has_written(before, old @position(), [byte])
    } else {
      @view(device.view()).is_same_as(before)
    }
  }

  // As the last of the unsaved bytes, it can't have reached the device in a save that fails.
  if @cursor < @unsaved_end { @save(edit device) }
  (replaced, valid_end) = (@bytes[@cursor], @valid_end())
  _ = @put([byte])
  @save(edit device) catch fault {
    (@cursor, @unsaved_end, @settled_end) = (@cursor - 1, @unsaved_end - 1, valid_end)
    @bytes[@cursor] = replaced
    fail fault
  }
}

// Extends the valid part by at most `size` bytes, with one call to the device.
pub fn Window.load<D: Device>(edit self, edit device: D, size: Size) fails Fault {
  spec before = (old self).view((old device).view())
  claim if before.kind is :file or (old self).is_blank() { @view(device.view()).is_same_as(before) }

  claim if succeeds and size > 0 and @has_room() and @ahead().is_empty() { before.may_end_after(0) }

  end = @valid_end()
  limit = min(end + size, @bytes.size)
  @settled_end = end + read_some(edit device, @start + end, edit @bytes[end..limit])
}

// Moves the window, and loads `size` bytes, of which at least `ahead` are after the position.
pub fn Window.load_behind<D: Device>(edit self, edit device: D, size: Size, ahead: Size)
    fails Fault {
  require ahead <= size <= @bytes.size
  spec before = (old self).view((old device).view())
  claim if before.kind is :file { @view(device.view()) == before }
  claim @position() == (old self).position()

  @save(edit device)
  position = to_position(@position())
  @move_to(max(position + ahead - size, 0))
  @slide()
  @load(edit device, size) catch fault {
    @move_to(position)
    fail fault
  }

  @move_to(position)
}

// Reads from the device at the cursor straight into the caller's memory, and moves past the bytes.
pub fn Window.read_directly<D: Device>(edit self, edit device: D, edit into: [u8]) -> Size
    fails Fault {
  spec before = (old self).view((old device).view())
  claim if before.kind is :file or (old self).is_blank() {
    if fails {
      @view(device.view()).is_same_as(before)
    } else {
      @view(device.view()).has_read(before, into[..result])
        and (result > 0 or into.is_empty() or before.may_end_after(0))
    }
  }

  claim if succeeds { result <= into.size }
  claim @bytes == old @bytes

  @save(edit device)  // The read may cover unsaved bytes, or the gap before them.
  @direct_sizes = proof_only(@direct_sizes + [into.size])
  count = read_some(edit device, @position(), edit into)
  @move_to(to_position(@position() + count))
  count
}

// Reads from a device that can't seek, and leaves the cursor at the end of the unsaved bytes.
pub fn Window.read_past_unsaved<D: Device>(edit self, edit device: D, edit into: [u8]) -> Size
    fails Fault {
  spec before = (old self).view((old device).view())
  claim if before.kind is not :file and old @ahead().is_empty() {
    if fails {
      @view(device.view()).is_same_as(before)
    } else {
      @view(device.view()).has_read(before, into[..result])
        and (result > 0 or into.is_empty() or before.may_end_after(0))
    }
  }

  claim if succeeds { result <= into.size }
  claim @bytes == old @bytes

  @direct_sizes = proof_only(@direct_sizes + [into.size])
  count = read_some(edit device, @position(), edit into)
  @start = to_position(@start + count)
  count
}

// Like `read_past_unsaved`, but returns up to `size` bytes in memory of their own.
pub fn Window.load_past_unsaved<D: Device>(edit self, edit device: D, size: Capacity) -> List<u8>
    fails Fault {
  var loaded = List.filled(size, u8(0))
  loaded.truncate(read_some(edit device, @position(), edit loaded))
  @start = to_position(@start + loaded.size)
  loaded
}

// Writes to the device at the cursor straight from the caller's memory, and moves past the bytes.
pub fn Window.write_directly<D: Device>(edit self, edit device: D, bytes: [u8]) -> Size
    fails Fault {
  spec before = (old self).view((old device).view())
  claim if not bytes.is_empty() and (before.kind is :file or old @ahead().is_empty()) {
    @view(device.view())
      .has_written(before, old @position(), bytes[..if succeeds { result } else { 0 }])
  }

  claim if succeeds { 0 < result <= bytes.size }
  claim @bytes == old @bytes

  @save(edit device)
  @slide()  // The write may replace what the window holds.
  @direct_sizes = proof_only(@direct_sizes + [bytes.size])
  count = write_some(edit device, @start, bytes)
  @start = to_position(@start + count)
  count
}

// Appends to a file straight from the caller's memory. What the window holds stays true.
pub fn Window.append_directly<D: Device>(edit self, edit device: D, bytes: [u8]) -> Size
    fails Fault {
  spec before = (old self).view((old device).view())
  claim if before.kind is :file and not bytes.is_empty() {
    @view(device.view()).kind is :file
      and device.view().contents
        == (old device).view().contents + bytes[..if succeeds { result } else { 0 }]
  }

  claim if succeeds { 0 < result <= bytes.size }

  @direct_sizes = proof_only(@direct_sizes + [bytes.size])
  append_some(edit device, bytes)
}

// The fast paths. Each does its whole job, or changes nothing and returns none or false.

// Lets the fast path read whatever is valid now.
pub fn Window.open_fast_reads(edit self) {
  if @detour == 0 { (@settled_end, @read_limit) = (@valid_end(), @valid_end()) }
}

pub fn Window.open_fast_writes(edit self) {
  if @detour == 0 { @write_limit = @bytes.size }
}

// Lets `try_write_byte` carry on from a write that ended the unsaved range.
pub fn Window.open_fast_bytes(edit self) {
  if @unsaved_start < @unsaved_end == @cursor { @byte_limit = @write_limit }
}

pub inline fn Window.close_fast_paths(edit self) {
  (@read_limit, @write_limit, @byte_limit) = (0, 0, 0)
}

pub inline fn Window.try_move_to(edit self, position: Offset) -> Bool {
  index = position - @start
  if not (0 <= index < @read_limit) { return false }
  (@cursor, @byte_limit) = (index, 0)
  true
}

pub inline fn Window.try_peek_byte(self) -> u8? {
  if @cursor < @read_limit { @bytes[@cursor] } else { none }
}

pub inline fn Window.try_read_byte(edit self) -> u8? {
  byte = try @try_peek_byte()
  @cursor += 1
  byte
}

pub inline fn Window.try_unread_byte(edit self, byte: u8) -> Bool {
  if not (@unsaved_end < @cursor <= @read_limit and @bytes[@cursor - 1] == byte) { return false }
  (@cursor, @byte_limit) = (@cursor - 1, 0)
  true
}

pub inline fn Window.try_write_byte(edit self, byte: u8) -> Bool {
  claim if result {
    @has_stored(old self, [byte]) and (old self).has_fast_writes()
  } else {
    identical(self, old self)
  }

  has_room = @cursor < @byte_limit
  if has_room {
    @bytes[@cursor] = byte
    (@cursor, @unsaved_end) = (@cursor + 1, @cursor + 1)
  }

  has_room
}

pub inline fn Window.try_peek(self, edit into: [u8]) -> Bool {
  if @cursor + into.size > @read_limit { return false }
  into.copy_from(@bytes[@cursor..@cursor + into.size])
  true
}

pub inline fn Window.try_read(edit self, edit into: [u8]) -> Bool {
  if not @try_peek(edit into) { return false }
  @cursor += into.size
  true
}

// Takes the bytes up to and including the delimiter, if it's close, and returns how many.
pub inline fn Window.try_read_until(
  edit self,
  delimiter: u8,
  edit into: List<u8>,
  max_bytes: Size,
) -> Size? {
  if @cursor + short.span_size > @read_limit or max_bytes < short.span_size { return none }
  count = try short.extend_until(edit into, @bytes[@cursor..@cursor + short.span_size], delimiter)
  @cursor += count
  count
}

// It leaves a write that would fill the window, since one as large as the window goes round it.
pub inline fn Window.try_write(edit self, bytes: [u8]) -> Bool {
  claim if result {
    @has_stored(old self, bytes) and (old self).has_fast_writes()
  } else {
    identical(self, old self)
  }

  end = @cursor + bytes.size
  if bytes.is_empty() or end >= @write_limit { return false }

  // The processor soon learns the moves for a size that repeats, and there are fewer of them.
  if replace(edit @last_write_size, bytes.size) == bytes.size {
    @bytes[@cursor..end].copy_from(bytes)
  } else {
    short.copy_bytes(edit @bytes[@cursor..end], bytes)
  }

  if @cursor == @unsaved_end { (@cursor, @unsaved_end) = (end, end) } else { @mark_unsaved(end) }
  true
}

// Whether so many bytes can go straight after the unsaved ones, without replacing any.
pub inline fn Window.can_extend(self, size: Size) -> Bool {
  @cursor + size < @write_limit and @cursor == @unsaved_end and @settled_end <= @cursor
}

// Takes the bytes, and saves up to their last line break. If that fails, only what's before that
// line break is taken. The bytes replace nothing, so they can be stored before that's known.
pub inline fn Window.extend_by_line<D: Device>(edit self, edit device: D, bytes: [u8]) fails Error {
  require @can_extend(bytes.size)
  spec before = (old self).view((old device).view())
  claim if succeeds { @position() == old @position() + bytes.size }
  claim if succeeds and bytes.find_last('\n') is some(at) {
    @has_saved_all_but(bytes.size - at - 1)
  }

  claim if succeeds {
    @view(device.view()).has_written(before, old @position(), bytes)
  }

  claim if fails Error(error) {
    error.transferred < bytes.size
      and @position() == old @position() + error.transferred
      and @view(device.view()).has_written(before, old @position(), bytes[..error.transferred])
  }

  has_break = short.copy_text(edit @bytes[@cursor..@cursor + bytes.size], bytes)
  found = if has_break { bytes.find_last('\n') } else { none }
  line_break = found else {
    (@cursor, @unsaved_end) = (@cursor + bytes.size, @cursor + bytes.size)
    return
  }

  (@cursor, @unsaved_end) = (@cursor + line_break + 1, @cursor + line_break + 1)
  @save(edit device) catch fault {
    (@cursor, @unsaved_end) = (@cursor - 1, @cursor - 1)
    fail Error { fault, transferred: line_break }
  }

  rest = bytes[line_break + 1..]
  if not device.is_seekable() { short.copy_bytes(edit @bytes[..rest.size], rest) }  // It has slid.
  (@cursor, @unsaved_end) = (@cursor + rest.size, @cursor + rest.size)
}
