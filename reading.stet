// Reading from a stream.

part of seekbuf

// Returns the next byte, or none at the end of the input.
pub fn Stream.read_byte(edit self) -> u8? fails Error {
  var one = [u8(0); 1]
  if @read_some(edit one) == 0 { none } else { one[0] }
}

// Fills `into`, and returns how many bytes it filled, which is fewer only at the end of the input.
// If it fails, the first `transferred` bytes of `into` have been read.
pub fn Stream.read(edit self, edit into: [u8]) -> Size fails Error {
  var done: Size = 0
  while done < into.size {
    count = @receive(edit into[done..]) catch fault { fail Error { fault, transferred: done } }
    if count == 0 { break }
    done += count
  }

  done
}

// Like `read`, but returns as soon as it has any bytes, and so reads from the device at most once.
pub fn Stream.read_some(edit self, edit into: [u8]) -> Size fails Error {
  if into.is_empty() { return 0 }
  @receive(edit into) catch fault { fail Error { fault } }
}

// Fills the start of `into`, which isn't empty. Returns 0 only at the end of the input.
fn Stream.receive(edit self, edit into: [u8]) -> Size fails Fault {
  if @window.ahead().is_empty() {
    if into.size >= @window.capacity() { return @window.read_directly(edit @device, edit into) }
    @make_room()
    _ = @window.load(edit @device)
  }

  ahead = @window.ahead()
  count = min(ahead.size, into.size)
  into[..count].copy_from(ahead[..count])
  @window.advance(count)
  count
}
