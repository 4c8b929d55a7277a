// Copying a few bytes. `copy_from` picks its moves by the size, and when sizes vary, the processor
// often guesses wrong. Here most sizes take the same moves, which overlap at the end.

pub const max_size = 48

pub inline fn copy_bytes(edit into: [u8], bytes: [u8]) {
  require into.size == bytes.size

  if bytes.size < 8 {
    if bytes.is_empty() { return }
    for step in 0..7 {
      at = min(step, bytes.size - 1)
      into[at] = bytes[at]
    }
  } else if bytes.size <= max_size {
    for step in 0..max_size / 8 {
      at = min(8 * step, bytes.size - 8)
      into.store_le64(at, bytes.load_le64(at))
    }
  } else {
    into.copy_from(bytes)
  }
}
