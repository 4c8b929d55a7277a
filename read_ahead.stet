// How much to load at a time, and from where. Filling the buffer is wasted on a reader who takes a
// few bytes and jumps away, so loads shrink while that goes on, and grow again as soon as it stops.
// A reader who works backward needs what's before the position, and not what's after it.

import ./seekbuf { Capacity }

// Where a read is when the window can't answer it. A full buffer would have reached one that's
// `near`. One that's `behind` is at most half a buffer before the window.
pub type Miss = near | behind | far

// So many far misses in a row halve the size. Any other miss doubles it, so a size that turns out
// too small costs one more call for this many jumps.
const patience = 16
const smallest_size = 64

pub type ReadAhead {
  pub readonly size: Capacity,
  pub readonly last_miss: Miss = :near,
  far_misses: Int where 0 <= it < patience = 0,
}

pub fn ReadAhead.new(capacity: Capacity) -> ReadAhead { ReadAhead { size: capacity } }

pub fn ReadAhead.note(edit self, miss: Miss, capacity: Capacity) {
  @last_miss = miss
  if miss is not :far {
    (@size, @far_misses) = (min(2 * @size, capacity), 0)
  } else if @far_misses + 1 < patience {
    @far_misses += 1
  } else {
    (@size, @far_misses) = (max(@size / 2, smallest_size), 0)
  }
}
