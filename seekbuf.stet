// One buffer over a file, a pipe or a terminal, for any mix of reading, writing, seeking and
// pushing bytes back.

pub module

part device, reading

import ./window { Window }

pub type Capacity = Size where it >= 1

// A call stopped early. It did its job for the first `transferred` bytes, and not for the rest.
pub data Error { fault: Fault, transferred: Size = 0 }

Error is Shown {
  fn text(self) -> Text {
    if @transferred == 0 { return @fault.message }
    "{@fault.message} after {@transferred.with_noun("byte", "bytes")}"
  }
}

pub unique type Stream<D: Device> { pub device: D, window: Window }

pub fn Stream.new(take device: D, capacity: Capacity = 8192) -> Stream<D> {
  Stream { device, window: Window.new(capacity) }
}

// The offset of the next byte.
pub fn Stream.position(self) -> Int { @window.position() }
