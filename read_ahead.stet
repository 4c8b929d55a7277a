// The rule on loads: how much to load at a time, and from where.
//
// Filling the buffer is wasted on a reader who takes a few bytes and jumps away, so loads shrink
// while that goes on, and grow again as soon as it stops. It's wasted too if a write then takes the
// buffer elsewhere, though the reader has hardly moved. A reader who works backward needs what's
// before the position, and not what's after it.
//
// Each call here that loads or moves the window also makes its own notes, in the right order.

import ./seekbuf { Capacity, Device, Fault, Offset }
import ./window { Position, Window }

pub type ReadAhead {
  capacity: Capacity,
  last_miss: Miss = :near,

  // These are apart because a reader who stops jumping to work backward gets whole buffers at once.
  for_jumps: LoadSize,
  for_unread: LoadSize,

  // Where the reader was at the last load from a file, and how far it has to go back or on from
  // there to be halfway through what it hadn't asked for.
  loaded_at: Offset = 0,
  halfway_back: Size = 0,
  halfway_on: Size = 0,
  has_left_past_halfway: Bool = true,  // So the first load has no waste to count.
}

pub fn ReadAhead.new(capacity: Capacity) -> ReadAhead {
  full = LoadSize { size: capacity }
  ReadAhead { capacity, for_jumps: full, for_unread: full }
}

// Loads from the position on, for a read of `wanted` bytes that found none in the window.
pub fn ReadAhead.load<D: Device>(edit self, edit window: Window, edit device: D, wanted: Size)
    fails Fault {
  @note_miss(miss_of(window))  // Making room moves the window, so this comes first.
  window.make_room(edit device)
  window.load(edit device, max(min(@for_jumps.size, @for_unread.size), wanted))
  if device.is_seekable() {
    @note_load(window.position(), behind: 0, ahead: max(window.ahead().size - wanted, 0))
  }
}

// Whether this is a small read, and the reader's second step back in a row.
pub fn ReadAhead.is_going_back(self, window: Window, wanted: Size) -> Bool {
  @last_miss is :behind and miss_of(window) is :behind and wanted < window.capacity()
}

// Loads mostly what's before the position, for a reader who's going back.
pub fn ReadAhead.load_behind<D: Device>(
  edit self,
  edit window: Window,
  edit device: D,
  wanted: Size,
) fails Fault {
  require wanted <= window.capacity()

  size = max(min(@for_unread.size, window.capacity()), wanted)
  ahead = max(wanted, size / 8)  // It may read on a little.
  window.load_behind(edit device, size, ahead)
  @note_load(window.position(), behind: size - ahead, ahead: ahead - wanted)
}

// A large read loads nothing, but it takes the reader away from the last load, as a move does.
pub inline fn ReadAhead.read_directly<D: Device>(
  edit self,
  edit window: Window,
  edit device: D,
  edit into: [u8],
) -> Size fails Fault {
  @note_leaving(window.position())
  window.read_directly(edit device, edit into)
}

pub inline fn ReadAhead.move_to(edit self, edit window: Window, position: Position) {
  @note_leaving(window.position())
  window.move_to(position)
}

// Where a read is when the window can't answer it. A full buffer would have reached one that's
// `near`. One that's `behind` is at most half a buffer before the window.
type Miss = near | behind | far

fn miss_of(window: Window) -> Miss {
  if 0 <= window.detour < window.capacity() { return :near }
  if -window.capacity() / 2 <= window.detour < 0 { :behind } else { :far }
}

fn ReadAhead.note_miss(edit self, miss: Miss) {
  @last_miss = miss
  if miss is :far { @for_jumps.note_waste() } else { @for_jumps.note_use(@capacity) }
}

// Notes a load from a file, which got so many bytes on each side of those that were asked for, and
// judges the one before it. A far miss has already counted against `for_jumps`.
fn ReadAhead.note_load(edit self, position: Offset, behind: Size, ahead: Size) {
  // Jumps have shrunk this one as far as it can go.
  if @last_miss is :far and ahead == 0 { return }
  if @has_used_last_load(position) {
    @for_unread.note_use(@capacity)
  } else if @last_miss is not :far {
    @for_unread.note_waste()
  }

  (@loaded_at, @has_left_past_halfway) = (position, false)

  // A forward load has nothing behind. Half of that would make any step back, or none, count as
  // using it. So the reader has to go as far back as it would have to go on.
  (@halfway_back, @halfway_on) = (max(behind, ahead) / 2, ahead / 2)
}

// Notes a position that the reader is about to leave.
inline fn ReadAhead.note_leaving(edit self, position: Offset) {
  if not @has_left_past_halfway { @has_left_past_halfway = @has_used_last_load(position) }
}

// A reader who's still near the load is judged by where it is now. A position that's over two
// buffers away says nothing about the load, so that reader is judged by where it has been.
fn ReadAhead.has_used_last_load(self, position: Offset) -> Bool {
  distance = position - @loaded_at
  if distance.abs() > 2 * @capacity { return @has_left_past_halfway }
  distance <= -@halfway_back or distance >= @halfway_on
}

// So many wasted loads in a row halve the size. One that isn't doubles it, so a size that turns out
// too small costs one more call for this many loads.
const patience = 16
const smallest_size = 64

type LoadSize { size: Capacity, wasted_loads: Int where 0 <= it < patience = 0 }

fn LoadSize.note_use(edit self, capacity: Capacity) {
  (@size, @wasted_loads) = (min(2 * @size, capacity), 0)
}

fn LoadSize.note_waste(edit self) {
  if @wasted_loads + 1 < patience {
    @wasted_loads += 1
  } else {
    (@size, @wasted_loads) = (max(@size / 2, smallest_size), 0)
  }
}
