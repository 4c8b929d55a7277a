// How much to load at a time, and from where. Filling the buffer is wasted on a reader who takes a
// few bytes and jumps away, so loads shrink while that goes on, and grow again as soon as it stops.
// It's wasted too if a write then takes the buffer elsewhere, though the reader has hardly moved.
// A reader who works backward needs what's before the position, and not what's after it.

import ./seekbuf { Capacity, Offset }

// Where a read is when the window can't answer it. A full buffer would have reached one that's
// `near`. One that's `behind` is at most half a buffer before the window.
pub type Miss = near | behind | far

// So many wasted loads in a row halve a limit. One that isn't doubles it, so a limit that turns out
// too small costs one more call for this many loads.
const patience = 16
const smallest_size = 64

type Limit { size: Capacity, wasted_loads: Int where 0 <= it < patience = 0 }

fn Limit.note_use(edit self, capacity: Capacity) {
  (@size, @wasted_loads) = (min(2 * @size, capacity), 0)
}

fn Limit.note_waste(edit self) {
  if @wasted_loads + 1 < patience {
    @wasted_loads += 1
  } else {
    (@size, @wasted_loads) = (max(@size / 2, smallest_size), 0)
  }
}

pub type ReadAhead {
  capacity: Capacity,
  pub readonly last_miss: Miss = :near,

  // These are apart because a reader who stops jumping to work backward gets whole buffers at once.
  for_jumps: Limit,
  for_unread: Limit,

  // Where the reader was at the last load from a file, and how far it has to go back or forward
  // from there to be halfway through what it hadn't asked for.
  loaded_at: Offset = 0,
  halfway_back: Size = 0,
  halfway_on: Size = 0,
  has_been_halfway: Bool = true,
}

pub fn ReadAhead.new(capacity: Capacity) -> ReadAhead {
  ReadAhead { capacity, for_jumps: Limit { size: capacity }, for_unread: Limit { size: capacity } }
}

// How much to load from the position on.
pub fn ReadAhead.size(self) -> Capacity { min(@for_jumps.size, @for_unread.size) }

// How much to load for a reader who works backward.
pub fn ReadAhead.size_behind(self) -> Capacity { @for_unread.size }

pub fn ReadAhead.note_miss(edit self, miss: Miss) {
  @last_miss = miss
  if miss is :far { @for_jumps.note_waste() } else { @for_jumps.note_use(@capacity) }
}

// Notes a position that the reader is about to leave.
pub inline fn ReadAhead.note_position(edit self, position: Offset) {
  if not @has_been_halfway { @has_been_halfway = @is_past_halfway(position) else false }
}

// Notes a load from a file, which got so many bytes on each side of those that were asked for. The
// one before went mostly unread if the reader is still short of halfway, or left without getting
// there. A far miss has already counted against the other limit.
pub fn ReadAhead.note_load(edit self, position: Offset, behind: Size, ahead: Size) {
  // Jumps have shrunk this one as far as it can go.
  if @last_miss is :far and ahead == 0 { return }
  if @is_past_halfway(position) else @has_been_halfway {
    @for_unread.note_use(@capacity)
  } else if @last_miss is not :far {
    @for_unread.note_waste()
  }

  (@loaded_at, @has_been_halfway) = (position, false)
  (@halfway_back, @halfway_on) = (max(behind, ahead) / 2, ahead / 2)
}

// Returns none for a position that's too far from the last load to have anything to do with it.
fn ReadAhead.is_past_halfway(self, position: Offset) -> Bool? {
  distance = position - @loaded_at
  if distance.abs() > 2 * @capacity { return none }
  distance <= -@halfway_back or distance >= @halfway_on
}
