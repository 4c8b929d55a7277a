import seekbuf { Device, Error, Offset, Stream }
import seekbuf/simulated { File, Scripted }
import ./helpers { open_file, read_up_to }

test "writing by the byte calls the device once for each buffer" {
  var stream = open_file("", 4)
  for byte in "abcdefghij".bytes { stream.write_byte(byte) }
  expect stream.position() == 10 and stream.unsaved_size() == 2
  stream.flush()
  stream.flush()
  device = stream.into_parts().device
  expect device.inner.bytes == "abcdefghij"
  expect device.calls == [:write(0, 4), :write(4, 4), :write(8, 2)]
}

test "reads and writes share the buffer, and only the changed part is saved" {
  var stream = open_file("abcdefgh", 8)
  expect read_up_to(edit stream, 2) == "ab"
  stream.write("XY")
  expect read_up_to(edit stream, 2) == "ef"
  stream.flush()
  expect stream.device().inner.bytes == "abXYefgh"
  expect stream.device().calls == [:read(0, 8), :write(2, 2)]
}

test "writes that work backward, outside what's buffered, each cost a device call" {
  var stream = Stream.new(Scripted.new(File.new()))
  for (at, bytes) in [(4, "cc"), (2, "bb"), (0, "aa")] {
    stream.seek(at)
    stream.write(bytes)
  }

  stream.flush()
  expect stream.device().calls == [:write(4, 2), :write(2, 2), :write(0, 2)]
  expect stream.device().inner.bytes == "aabbcc"
}

test "a read after a write sees the rest of the file" {
  var stream = open_file("abcdefgh", each(1..10))
  stream.write("XYZ")
  expect read_up_to(edit stream, 9) == "defgh"
  stream.flush()
  expect stream.device().inner.bytes == "XYZdefgh"
}

test "a flush carries on after short writes, and resumes after a failure" {
  var stream = open_file("", 8)
  stream.write("abcdef")
  stream.device().plan_next([:short(1), :short(2), :fault(:no_space)])
  expect stream.flush() fails Error { fault: :no_space, .. }
  expect stream.unsaved_size() == 3
  stream.flush()
  expect stream.device().inner.bytes == "abcdef"
  expect stream.device().calls == [:write(0, 6), :write(1, 5), :write(3, 3), :write(3, 3)]
}

test "a write that fails says how much it took" {
  var stream = open_file("", 4)
  stream.write("ab")
  stream.device().plan_next([:short(1), :fault(:interrupted), :fault(:interrupted)])
  expect stream.write("cde") fails Error { fault: :interrupted, transferred: 2 }
  expect stream.write_byte('e') fails Error { fault: :interrupted, transferred: 0 }
  expect stream.position() == 4
  stream.write_byte('e')
  stream.flush()
  expect stream.device().inner.bytes == "abcde"
}

test "a stream can give up on bytes that a full disk won't take" {
  var stream = Stream.new(File { max_size: 2 }, 8)
  stream.write("abcd")
  expect stream.flush() fails Error { fault: :no_space, .. }
  stream.discard_unsaved()
  expect stream.position() == 4
  expect stream.into_parts().device.bytes == "ab"
}

type Stuck {}

Stuck is Device {
  fn is_seekable(self) -> Bool { true }
  fn read(edit self, _at: Offset, edit _into: [u8]) -> Size { 0 }
  fn write(edit self, _at: Offset, _bytes: [u8]) -> Size { 0 }
  fn size(edit self) -> Size { 0 }
}

test "a device that takes nothing is a failure, and not an endless loop" {
  var stream = Stream.new(Stuck {})
  stream.write("abc")
  expect stream.flush() fails Error { fault: :stalled, .. }
  expect stream.unsaved_size() == 3
}
