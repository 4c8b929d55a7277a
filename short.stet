// Copying and searching a few bytes. The usual ways pick their moves by the size, and when sizes
// vary, the processor often guesses wrong. Here most sizes take the same moves.

import masks

pub const max_size = 48
pub const span_size = 128

// The moves overlap at the end, so none of them reaches past it.
pub inline fn copy_bytes(edit into: [u8], bytes: [u8]) {
  require into.size == bytes.size
  claim into == bytes

  if bytes.size < 8 {
    if bytes.is_empty() { return }
    for step in 0..7 {
      at = min(step, bytes.size - 1)
      into[at] = bytes[at]
    }
  } else if bytes.size <= max_size {
    for step in 0..max_size / 8 {
      at = min(8 * step, bytes.size - 8)
      into.store_le64(at, bytes.load_le64(at))
    }
  } else {
    into.copy_from(bytes)
  }
}

const low_bits: u64 = 0x0101_0101_0101_0101
const high_bits: u64 = 0x8080_8080_8080_8080

spec fn has_no_break(word: u64) -> Bool {
  every k in 0..8 { byte_of(word, k) != '\n' }
}

// Sets a high bit if the word has a line break.
inline fn note_breaks(borrows: u64, word: u64) -> u64 {
  claim (result & high_bits == 0) == (borrows & high_bits == 0 and has_no_break(word)) by bits

  zeroed = word ^ (low_bits * '\n')
  borrows | ((zeroed -% low_bits) & ~zeroed)
}

// Like `copy_bytes`, but it also returns whether there's a line break, while it has the bytes at
// hand.
pub inline fn copy_text(edit into: [u8], bytes: [u8]) -> Bool {
  require into.size == bytes.size
  claim into == bytes
  claim result == bytes.has('\n')

  if bytes.size < 8 {
    if bytes.is_empty() { return false }
    var has_break = false
    for step in 0..7 {
      at = min(step, bytes.size - 1)
      byte = bytes[at]
      into[at] = byte
      has_break = has_break | (byte == '\n')
    }

    has_break
  } else if bytes.size <= max_size {
    var borrows: u64 = 0
    for step in 0..max_size / 8 {
      spec done = min(8 * step, bytes.size)

      invariant (borrows & high_bits == 0) == every i in 0..done { bytes[i] != '\n' }

      at = min(8 * step, bytes.size - 8)
      word = bytes.load_le64(at)
      into.store_le64(at, word)
      borrows = note_breaks(borrows, word)
    }

    borrows & high_bits != 0
  } else {
    into.copy_from(bytes)
    bytes.last() == '\n' or bytes.has('\n')
  }
}

// Appends the start of `span`, up to and including the delimiter, and returns how many bytes that
// is. If there's no delimiter, it appends nothing.
pub inline fn extend_until(edit into: List<u8>, span: [u8], delimiter: u8) -> Size? {
  require span.size == span_size
  claim (result is none) == not span.has(delimiter)
  claim if result is some(count) { count == span.find_or_end(delimiter) + 1 }
  claim into == old into + span[..result else 0]

  size = into.size
  nearest = masks.bitmask_x16(k => span[k] == delimiter)
  if nearest != 0 {
    count = masks.first_set_bit(nearest) + 1
    into.extend(span[..16])
    into.truncate(size + count)
    return count
  }

  first = masks.first_set_bit(masks.bitmask_x64(k => span[k] == delimiter))
  second = masks.first_set_bit(masks.bitmask_x64(k => span[64 + k] == delimiter))
  count = first + first / 64 * second + 1  // `first` is 64 if its half has no delimiter.
  if count > span_size { return none }
  into.extend(span[..max(count, 64)])
  into.truncate(size + count)
  count
}
