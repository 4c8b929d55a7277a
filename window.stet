// The buffer: a window on the device's bytes, with a cursor in it.
//
//     0           cursor     valid_end        capacity
//     | valid bytes |  ahead  |    nothing yet    |

import ./seekbuf { Capacity, Device, Fault, Offset }

pub type Window {
  bytes: List<u8>,
  start: Offset = 0,  // Where bytes[0] belongs on the device.
  cursor: Int = 0,
  valid_end: Size = 0,
} where valid_end <= bytes.size

pub fn Window.new(capacity: Capacity) -> Window { Window { bytes: List.filled(capacity, u8(0)) } }

pub fn Window.capacity(self) -> Size { @bytes.size }

pub fn Window.position(self) -> Offset { @start + @cursor }

// The valid bytes from the cursor on.
pub fn Window.ahead(self) -> [u8] {
  if 0 <= @cursor < @valid_end { @bytes[@cursor..@valid_end] } else { [] }
}

pub fn Window.advance(edit self, count: Size) { @cursor += count }

// Whether more bytes can be added at the cursor without leaving a gap in the valid part.
pub fn Window.has_room(self) -> Bool { 0 <= @cursor <= @valid_end and @cursor < @bytes.size }

// Empties the window, and moves it so that it starts at the cursor.
pub fn Window.slide(edit self) { (@start, @cursor, @valid_end) = (@position(), 0, 0) }

// Extends the valid part with one call to the device, and returns by how much.
pub fn Window.load<D: Device>(edit self, edit device: D) -> Size fails Fault {
  count = device.read(@start + @valid_end, edit @bytes[@valid_end..])
  @valid_end += count
  count
}
