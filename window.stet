// The buffer: a window on the device's bytes, with a cursor in it.
//
//     0      unsaved_start   unsaved_end     valid_end     capacity
//     |----------|===============|---------------|.............|
//
// Every byte before valid_end is what a reader should see at that offset. The device may not have
// the unsaved ones yet. There's only one unsaved range, so two writes to different parts of the
// window are saved by one call, along with the valid bytes between them.
//
// Most calls take a fast path, which only has to compare the cursor with read_limit or write_limit.
// Each limit is 0 while its path is closed. Closing one is always safe, since the general path
// opens it again. Fast writes may only extend the unsaved range to the right, so whatever empties
// that range, or moves the cursor other than forward over valid bytes, has to close them.

import ./seekbuf { Capacity, Device, Fault, Offset }

pub type Window {
  bytes: List<u8>,
  start: Offset = 0,  // Where bytes[0] belongs on the device.
  cursor: Int = 0,
  valid_end: Size = 0,
  unsaved_start: Size = 0,
  unsaved_end: Size = 0,
  read_limit: Size = 0,
  write_limit: Size = 0,
}
  where unsaved_start <= unsaved_end <= valid_end <= bytes.size,
    read_limit <= valid_end,
    write_limit <= bytes.size
  claim @start + @cursor >= 0

  // A fast write never leaves a gap in the valid bytes, or lands before the unsaved range.
  claim @write_limit == 0 or @unsaved_start <= @cursor <= @valid_end

pub fn Window.new(capacity: Capacity) -> Window { Window { bytes: List.filled(capacity, u8(0)) } }

pub fn Window.capacity(self) -> Size { @bytes.size }

pub fn Window.position(self) -> Offset { @start + @cursor }

pub fn Window.unsaved_size(self) -> Size { @unsaved_end - @unsaved_start }

// The size that the file has to have for the unsaved bytes to fit in it.
pub fn Window.unsaved_extent(self) -> Offset {
  if @unsaved_size() == 0 { 0 } else { @start + @unsaved_end }
}

// Whether two windows differ at most in their cursors and limits.
pub spec fn Window.holds_same_as(self, other: Window) -> Bool {
  @bytes == other.bytes
    and @start == other.start
    and @valid_end == other.valid_end
    and @unsaved_start == other.unsaved_start
    and @unsaved_end == other.unsaved_end
}

// The valid bytes from the cursor on.
pub fn Window.ahead(self) -> [u8] {
  if 0 <= @cursor < @valid_end { @bytes[@cursor..@valid_end] } else { [] }
}

// The cursor may be outside the window, which stays where it is until a transfer needs it.
pub fn Window.move_to(edit self, position: Offset) {
  (@cursor, @write_limit) = (position - @start, 0)
}

pub fn Window.advance(edit self, count: Size) {
  require count <= @ahead().size

  @cursor += count
}

// Moves back over as much of the end of `bytes` as matches what's before the cursor, and returns
// how far it moved.
pub fn Window.step_back(edit self, bytes: [u8]) -> Size {
  if not (0 <= @cursor <= @valid_end) { return 0 }
  count = @bytes[..@cursor].common_suffix(bytes).size
  (@cursor, @write_limit) = (@cursor - count, 0)
  count
}

// Whether more bytes can be added at the cursor without leaving a gap in the valid part.
pub fn Window.has_room(self) -> Bool { 0 <= @cursor <= @valid_end and @cursor < @bytes.size }

// Empties the window, and moves it so that it starts at the cursor. Unsaved bytes are lost.
pub fn Window.slide(edit self) {
  @close_fast_paths()
  (@start, @cursor, @valid_end, @unsaved_start, @unsaved_end) = (@position(), 0, 0, 0, 0)
}

// Stores as many of the bytes as fit at the cursor, moves past them, and returns their number.
pub fn Window.put(edit self, bytes: [u8]) -> Size {
  require @has_room()

  count = min(bytes.size, @bytes.size - @cursor)
  end = @cursor + count
  @bytes[@cursor..end].copy_from(bytes[..count])
  if @unsaved_start == @unsaved_end { (@unsaved_start, @unsaved_end) = (@cursor, @cursor) }
  (@unsaved_start, @write_limit) = (min(@unsaved_start, @cursor), @bytes.size)
  @extend_unsaved(end)
  count
}

// Writes the unsaved bytes to the device. The range shrinks after every call, so after a failure it
// holds exactly what the device hasn't taken.
pub fn Window.save<D: Device>(edit self, edit device: D) fails Fault {
  @write_limit = 0
  while @unsaved_start < @unsaved_end {
    at = @start + @unsaved_start
    @unsaved_start += write_some(edit device, at, @bytes[@unsaved_start..@unsaved_end])
  }
}

// Stores one byte at the cursor and saves the window. If that fails, the byte is taken out again.
pub fn Window.put_and_save<D: Device>(edit self, edit device: D, byte: u8) fails Fault {
  require @has_room()

  // As the last of the unsaved bytes, it can't have reached the device in a save that fails.
  if @cursor < @unsaved_end { @save(edit device) }
  (replaced, valid_end) = (@bytes[@cursor], @valid_end)
  _ = @put([byte])
  @save(edit device) catch fault {
    (@cursor, @unsaved_end, @valid_end) = (@cursor - 1, @unsaved_end - 1, valid_end)
    @bytes[@cursor] = replaced
    fail fault
  }
}

// Extends the valid part with one call to the device, and returns by how much.
pub fn Window.load<D: Device>(edit self, edit device: D) -> Size fails Fault {
  count = read_some(edit device, @start + @valid_end, edit @bytes[@valid_end..])
  @valid_end += count
  count
}

// Reads from the device at the cursor straight into the caller's memory, and moves past the bytes.
pub fn Window.read_directly<D: Device>(edit self, edit device: D, edit into: [u8]) -> Size
    fails Fault {
  @save(edit device)  // The read may cover unsaved bytes, or the gap before them.
  count = read_some(edit device, @position(), edit into)
  @cursor += count
  count
}

// Reads from a device that can't seek, and leaves the cursor at the end of the unsaved bytes.
pub fn Window.read_past_unsaved<D: Device>(edit self, edit device: D, edit into: [u8]) -> Size
    fails Fault {
  count = read_some(edit device, @position(), edit into)
  @start += count
  count
}

// Writes to the device at the cursor straight from the caller's memory, and moves past the bytes.
pub fn Window.write_directly<D: Device>(edit self, edit device: D, bytes: [u8]) -> Size
    fails Fault {
  @save(edit device)
  @slide()  // The write may replace what the window holds.
  count = write_some(edit device, @start, bytes)
  @start += count
  count
}

// The fast paths. Each does its whole job, or changes nothing and returns none or false.

// Lets the fast path read whatever is valid now.
pub fn Window.open_fast_reads(edit self) { @read_limit = @valid_end }

pub fn Window.close_fast_paths(edit self) { (@read_limit, @write_limit) = (0, 0) }

pub inline fn Window.try_peek_byte(self) -> u8? {
  if 0 <= @cursor < @read_limit { @bytes[@cursor] } else { none }
}

pub inline fn Window.try_read_byte(edit self) -> u8? {
  byte = try @try_peek_byte()
  @cursor += 1
  byte
}

pub inline fn Window.try_unread_byte(edit self, byte: u8) -> Bool {
  if not (0 < @cursor <= @read_limit and @bytes[@cursor - 1] == byte) { return false }
  (@cursor, @write_limit) = (@cursor - 1, 0)
  true
}

pub inline fn Window.try_write_byte(edit self, byte: u8) -> Bool {
  if not (0 <= @cursor < @write_limit) { return false }
  @bytes[@cursor] = byte
  @extend_unsaved(@cursor + 1)
  true
}

pub inline fn Window.try_peek(self, edit into: [u8]) -> Bool {
  if not (0 <= @cursor <= @read_limit - into.size) { return false }
  into.copy_from(@bytes[@cursor..@cursor + into.size])
  true
}

pub inline fn Window.try_read(edit self, edit into: [u8]) -> Bool {
  if not @try_peek(edit into) { return false }
  @cursor += into.size
  true
}

pub inline fn Window.try_write(edit self, bytes: [u8]) -> Bool {
  if bytes.is_empty() or not (0 <= @cursor <= @write_limit - bytes.size) { return false }
  end = @cursor + bytes.size
  @bytes[@cursor..end].copy_from(bytes)
  @extend_unsaved(end)
  true
}

// Moves the cursor past bytes that were just stored, at or after the start of the unsaved range.
inline fn Window.extend_unsaved(edit self, end: Size) {
  require end <= @bytes.size
  proved require @unsaved_start <= end

  (@cursor, @unsaved_end, @valid_end) = (end, max(@unsaved_end, end), max(@valid_end, end))
}

// Every transfer goes through these two, which hold the device to its contract.

fn read_some<D: Device>(edit device: D, at: Offset, edit into: [u8]) -> Size fails Fault {
  count = device.read(at, edit into)
  if count > into.size {
    panic("the device says that it read more than it was asked for")
  }

  count
}

fn write_some<D: Device>(edit device: D, at: Offset, bytes: [u8]) -> Size fails Fault {
  count = device.write(at, bytes)
  if count > bytes.size {
    panic("the device says that it wrote more than it was given")
  }

  if count == 0 { fail :stalled }  // Trying again could go on forever.
  count
}
