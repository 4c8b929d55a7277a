// How much to load at a time. Filling the buffer is wasted on a reader who takes a few bytes and
// jumps away, so loads shrink while that goes on, and grow again as soon as it stops.

import ./seekbuf { Capacity }

// Where a read is when the window can't answer it: where a full buffer would have reached, or not.
pub type Miss = near | far

// So many far misses in a row halve the size. One near miss doubles it, so a size that turns out
// too small costs one more call for this many jumps.
const patience = 16
const smallest_size = 64

pub type ReadAhead { pub readonly size: Capacity, far_misses: Int where 0 <= it < patience = 0 }

pub fn ReadAhead.new(capacity: Capacity) -> ReadAhead { ReadAhead { size: capacity } }

pub fn ReadAhead.note(edit self, miss: Miss, capacity: Capacity) {
  if miss is not :far {
    (@size, @far_misses) = (min(2 * @size, capacity), 0)
  } else if @far_misses + 1 < patience {
    @far_misses += 1
  } else {
    (@size, @far_misses) = (max(@size / 2, smallest_size), 0)
  }
}
