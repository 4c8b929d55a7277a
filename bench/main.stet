// Times each kind of call over a simulated file of 256 MB.

import seekbuf { Flushing, Stream }
import seekbuf/simulated { File }

const file_size = 1 << 28
const line = "Pack my box with five dozen liquor jugs, and send it by the mail\n"

// Runs a job on a new stream, and prints the time for each call. A job returns its number of calls.
fn time<E>(
  name: Str,
  text: [u8],
  flushing: Flushing = :when_full,
  job: fn(edit Stream<File>) -> Int fails E,
) fails E {
  var stream = Stream.new(File.new(text), flushing: flushing)
  start = Clock.monotonic()
  calls = job(edit stream)
  nanoseconds = (Clock.monotonic() - start).float_seconds() * 1e9
  Console.print("{name.pad_end(32)}{(nanoseconds / F64(calls)).to_fixed(2).pad_start(10)} ns")
}

fn read_bytes(edit stream: Stream<File>) -> Int {
  var sum = 0
  while stream.read_byte() is some(byte) { sum += byte }
  if sum == 0 { panic("the text is missing") }
  stream.position()
}

fn peek_and_unread(edit stream: Stream<File>) -> Int {
  while stream.peek_byte() is not none and stream.read_byte() is some(byte) {
    stream.unread_byte(byte)
    _ = stream.read_byte()
  }

  stream.position()
}

fn write_bytes(edit stream: Stream<File>, text: [u8]) -> Int {
  for byte in text { stream.write_byte(byte) }
  stream.flush()
  text.size
}

fn alternate(edit stream: Stream<File>) -> Int {
  while stream.read_byte() is some(byte) { stream.write_byte(byte) }
  stream.flush()
  stream.position() / 2
}

fn read_pieces(edit stream: Stream<File>, size: Size) -> Int {
  var piece = List.filled(size, u8(0)), calls = 0
  while stream.read(edit piece) > 0 { calls += 1 }
  calls
}

fn peek_pieces(edit stream: Stream<File>) -> Int {
  var piece = [u8(0); 4]
  while stream.peek(edit piece) > 0 { _ = stream.read_byte() }
  stream.position()
}

fn write_pieces(edit stream: Stream<File>, text: [u8], size: Size) -> Int {
  for piece in text.chunks(size) { stream.write(piece) }
  stream.flush()
  text.size.ceil_div(size)
}

fn read_fields(edit stream: Stream<File>, delimiter: u8) -> Int {
  var text = List<u8>(), calls = 0
  while stream.read_until(delimiter, edit text) > 0 {
    text.clear()
    calls += 1
  }

  calls
}

fn use_tiny_streams() -> Int {
  var text = List<u8>()
  for _ in 0..1_000_000 {
    var stream = Stream.new(File.new(line))
    text.clear()
    _ = stream.read_until('\n', edit text)
    stream.write(text)
    stream.flush()
  }

  1_000_000
}

fn seek_and_read(edit stream: Stream<File>) -> Int {
  for step in 0..file_size {
    stream.seek(step * 61 % 8192)
    _ = stream.read_byte()
  }

  file_size
}

fn main() {
  text = line.bytes.repeat(file_size / line.size)
  time("read_byte", text, job: read_bytes)
  time("peek, read, unread, read a byte", text, job: peek_and_unread)
  time("write_byte", text, job: (edit stream) => write_bytes(edit stream, text))
  time(
    "write_byte, flushing by line",
    text,
    :each_line,
    (edit stream) => write_bytes(edit stream, text),
  )
  time("read a byte, write a byte", text, job: alternate)
  time("seek, read a byte", text, job: seek_and_read)
  time("peek at 4 bytes, read one", text, job: peek_pieces)
  time("read_until, 5 bytes", text, job: (edit stream) => read_fields(edit stream, ' '))
  time("read_until, 65 bytes", text, job: (edit stream) => read_fields(edit stream, '\n'))
  long_lines = concat(["x".repeat(299), "\n"]).repeat(file_size / 300)
  time("read_until, 300 bytes", long_lines, job: (edit stream) => read_fields(edit stream, '\n'))
  time("a new stream, for one line", line, job: (edit _stream) => use_tiny_streams())
  for size in [16, 1 << 20] {
    time("read {size} bytes", text, job: (edit stream) => read_pieces(edit stream, size))
    time("write {size} bytes", text, job: (edit stream) => write_pieces(edit stream, text, size))
  }
}
