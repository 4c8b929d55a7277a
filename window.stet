// The buffer: a window on the device's bytes, with a cursor in it.
//
//     0      unsaved_start   unsaved_end     valid_end     capacity
//     |----------|===============|---------------|.............|
//
// Every byte before valid_end is what a reader should see at that offset. The device may not have
// the unsaved ones yet. There's only one unsaved range, so two writes to different parts of the
// window are saved by one call, along with the valid bytes between them.

import ./seekbuf { Capacity, Device, Fault, Offset }

pub type Window {
  bytes: List<u8>,
  start: Offset = 0,  // Where bytes[0] belongs on the device.
  cursor: Int = 0,
  valid_end: Size = 0,
  unsaved_start: Size = 0,
  unsaved_end: Size = 0,
} where unsaved_start <= unsaved_end <= valid_end <= bytes.size

pub fn Window.new(capacity: Capacity) -> Window { Window { bytes: List.filled(capacity, u8(0)) } }

pub fn Window.capacity(self) -> Size { @bytes.size }

pub fn Window.position(self) -> Offset { @start + @cursor }

pub fn Window.unsaved_size(self) -> Size { @unsaved_end - @unsaved_start }

// The size that the file has to have for the unsaved bytes to fit in it.
pub fn Window.unsaved_extent(self) -> Offset {
  if @unsaved_size() == 0 { 0 } else { @start + @unsaved_end }
}

// The valid bytes from the cursor on.
pub fn Window.ahead(self) -> [u8] {
  if 0 <= @cursor < @valid_end { @bytes[@cursor..@valid_end] } else { [] }
}

// The cursor may be outside the window, which stays where it is until a transfer needs it.
pub fn Window.move_to(edit self, position: Offset) { @cursor = position - @start }

pub fn Window.advance(edit self, count: Size) { @cursor += count }

// Moves back over these bytes if they're the valid ones just before the cursor.
pub fn Window.step_back(edit self, bytes: [u8]) -> Bool {
  is_match = 0 <= @cursor <= @valid_end and @bytes[..@cursor].ends_with(bytes)
  if is_match { @cursor -= bytes.size }
  is_match
}

// Whether more bytes can be added at the cursor without leaving a gap in the valid part.
pub fn Window.has_room(self) -> Bool { 0 <= @cursor <= @valid_end and @cursor < @bytes.size }

// Empties the window, and moves it so that it starts at the cursor. Unsaved bytes are lost.
pub fn Window.slide(edit self) {
  (@start, @cursor, @valid_end, @unsaved_start, @unsaved_end) = (@position(), 0, 0, 0, 0)
}

// Stores as many of the bytes as fit at the cursor, moves past them, and returns their number.
pub fn Window.put(edit self, bytes: [u8]) -> Size {
  require @has_room()

  count = min(bytes.size, @bytes.size - @cursor)
  end = @cursor + count
  @bytes[@cursor..end].copy_from(bytes[..count])
  if @unsaved_start == @unsaved_end {
    (@unsaved_start, @unsaved_end) = (@cursor, end)
  } else {
    (@unsaved_start, @unsaved_end) = (min(@unsaved_start, @cursor), max(@unsaved_end, end))
  }

  (@cursor, @valid_end) = (end, max(@valid_end, end))
  count
}

// Writes the unsaved bytes to the device. The range shrinks after every call, so after a failure it
// holds exactly what the device hasn't taken.
pub fn Window.save<D: Device>(edit self, edit device: D) fails Fault {
  while @unsaved_start < @unsaved_end {
    at = @start + @unsaved_start
    @unsaved_start += write_some(edit device, at, @bytes[@unsaved_start..@unsaved_end])
  }
}

// Stores one byte at the cursor and saves the window. If that fails, the byte is taken out again.
pub fn Window.put_and_save<D: Device>(edit self, edit device: D, byte: u8) fails Fault {
  require @has_room()

  // As the last of the unsaved bytes, it can't have reached the device in a save that fails.
  if @cursor < @unsaved_end { @save(edit device) }
  (replaced, valid_end) = (@bytes[@cursor], @valid_end)
  _ = @put([byte])
  @save(edit device) catch fault {
    (@cursor, @unsaved_end, @valid_end) = (@cursor - 1, @unsaved_end - 1, valid_end)
    @bytes[@cursor] = replaced
    fail fault
  }
}

// Extends the valid part with one call to the device, and returns by how much.
pub fn Window.load<D: Device>(edit self, edit device: D) -> Size fails Fault {
  count = read_some(edit device, @start + @valid_end, edit @bytes[@valid_end..])
  @valid_end += count
  count
}

// Reads from the device at the cursor straight into the caller's memory, and moves past the bytes.
pub fn Window.read_directly<D: Device>(edit self, edit device: D, edit into: [u8]) -> Size
    fails Fault {
  @save(edit device)  // The read may cover unsaved bytes, or the gap before them.
  count = read_some(edit device, @position(), edit into)
  @cursor += count
  count
}

// Reads from a device that can't seek, and leaves the cursor at the end of the unsaved bytes.
pub fn Window.read_past_unsaved<D: Device>(edit self, edit device: D, edit into: [u8]) -> Size
    fails Fault {
  count = read_some(edit device, @position(), edit into)
  @start += count
  count
}

// Writes to the device at the cursor straight from the caller's memory, and moves past the bytes.
pub fn Window.write_directly<D: Device>(edit self, edit device: D, bytes: [u8]) -> Size
    fails Fault {
  @save(edit device)
  @slide()  // The write may replace what the window holds.
  count = write_some(edit device, @start, bytes)
  @start += count
  count
}

// Every transfer goes through these two, which hold the device to its contract.

fn read_some<D: Device>(edit device: D, at: Offset, edit into: [u8]) -> Size fails Fault {
  count = device.read(at, edit into)
  if count > into.size {
    panic("the device says that it read more than it was asked for")
  }

  count
}

fn write_some<D: Device>(edit device: D, at: Offset, bytes: [u8]) -> Size fails Fault {
  count = device.write(at, bytes)
  if count > bytes.size {
    panic("the device says that it wrote more than it was given")
  }

  if count == 0 { fail :stalled }  // Trying again could go on forever.
  count
}
