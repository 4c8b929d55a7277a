// A stream panics if its device reports more bytes than it was asked to move.

import runtime
import seekbuf { Device, Error, Offset, Stream }
import sim
import tasks

type Miscounting {}

Miscounting is Device {
  fn is_seekable(self) -> Bool { true }
  fn read(edit self, _at: Offset, edit into: [u8]) -> Size { into.size + 1 }
  fn write(edit self, _at: Offset, bytes: [u8]) -> Size { bytes.size + 1 }
  fn size(edit self) -> Size { 0 }
}

fn expect_panic(message: Str, job: fn() fails Error) {
  sim.allow_panics(1)
  expect tasks.isolated(() => job()) fails tasks.StopReport { reason: :panic, .. }
  expect runtime.last_stop()?.message == message
}

test "reading a byte panics" {
  expect_panic("the device says that it read more than it was asked for", () => {
    var stream = Stream.new(Miscounting {}, 8)
    _ = stream.read_byte()
  })
}

fn write_a_little() -> Stream<Miscounting> {
  var stream = Stream.new(Miscounting {}, 8)
  stream.write("abc")
  stream
}

test "a small write succeeds, and its flush panics" {
  expect write_a_little().unsaved_size() == 3
  expect_panic("the device says that it wrote more than it was given", () => {
    var stream = write_a_little()
    stream.flush()
  })
}
