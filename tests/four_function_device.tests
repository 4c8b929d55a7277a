// A device needs only four functions.

import seekbuf { Device, Error, Fault, Offset, Stream }
import seekbuf/simulated { File }
import ./helpers { read_up_to }

type BasicFile { file: File }

BasicFile is Device {
  fn is_seekable(self) -> Bool { true }
  fn read(edit self, at: Offset, edit into: [u8]) -> Size { @file.read(at, edit into) }
  fn write(edit self, at: Offset, bytes: [u8]) -> Size { @file.write(at, bytes) }
  fn size(edit self) -> Size { @file.size() }
}

// This wouldn't compile if the trait had a function of the same name.
fn BasicFile.set_size(edit self, size: Size) { @file.bytes.truncate(size) }

expect Fault.unsupported.message == "the device can't do that"

test "a file that can't set its size says so, and its stream carries on" {
  var stream = Stream.new(BasicFile { file: File.new("abcd") })
  stream.device().set_size(3)
  stream.write("X")
  expect stream.set_size(0) fails Error { fault: :unsupported, .. }
  expect read_up_to(edit stream, 9) == "bc"
  stream.flush()
  expect stream.device().file.bytes == "Xbc"
}

fn BasicFile.append(edit self, bytes: [u8]) { @file.bytes.extend(bytes) }

test "a file that can't append fails each call that needs it to, and is never written instead" {
  var log = Stream.new(BasicFile { file: File.new("a") }, 4, mode: :append)
  log.device().append("b")
  expect log.write("large") fails Error { fault: :unsupported, transferred: 0 }
  log.write("X")
  expect log.flush() fails Error { fault: :unsupported, .. }
  expect log.read_byte() fails Error { fault: :unsupported, .. }
  expect log.unsaved_size() == 1
  log.discard_unsaved()
  expect read_up_to(edit log, 9) == "ab"
}
