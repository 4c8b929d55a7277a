// How much a stream loads, and from where, as its reader's habits change.

import random
import seekbuf { Error, Stream }
import seekbuf/simulated { Call, File, Scripted }
import ./helpers { open_file, read_up_to }

const capacity = 1024
const contents: List<u8> = List.filled_by(16 * capacity, at => u8(at % 251))

fn expect_at(edit stream: Stream<Scripted<File>>, at: Size, size: Size) {
  stream.seek(at)
  expect read_up_to(edit stream, size) == contents[at..at + size]
}

// Each of these offsets is several buffers away from the one before.
fn scattered(number: Size) -> Size { number * 5 % 13 * capacity + number % 7 }

// Returns a stream that has got used to a reader who jumps about, with no calls recorded.
fn after_jumping() -> Stream<Scripted<File>> {
  var stream = open_file(contents, capacity)
  for number in 0..100 { expect_at(edit stream, scattered(number), 8) }
  stream.device().calls.clear()
  stream
}

test "the first few jumps each load a whole buffer" {
  var stream = open_file(contents, capacity)
  for number in 0..16 { expect_at(edit stream, scattered(number), 8) }
  expect stream.device().calls == List.filled_by(16, n => Call.read(scattered(n), capacity))
}

test "a reader who keeps jumping loads little, but gets what it asks for in one call" {
  var stream = after_jumping()
  expect_at(edit stream, 15_000, 8)
  expect_at(edit stream, 3000, 500)
  expect stream.device().calls == [:read(15_000, 64), :read(3000, 500)]
}

test "a record that was loaded alone is patched with one write" {
  var stream = after_jumping()
  expect_at(edit stream, 15_000, 64)
  stream.seek_by(-64)
  stream.write([u8(7); 64])
  stream.flush()
  expect stream.device().calls == [:read(15_000, 64), :write(15_000, 64)]
}

test "loads grow back to a whole buffer when the reader stops jumping" {
  var stream = after_jumping()
  for at in 0..3 * capacity by 8 { expect_at(edit stream, at, 8) }
  growing: List<Call> = [:read(0, 64), :read(64, 128), :read(192, 256), :read(448, 512)]
  expect stream.device().calls == growing + [:read(960, 64), :read(1024, 1024), :read(2048, 1024)]
}

test "a reader who takes many small pieces after each jump seldom needs a second call" {
  var stream = open_file(contents, capacity)
  for number in 0..160 {
    for piece in 0..10 { expect_at(edit stream, scattered(number) + 30 * piece, 30) }
  }

  expect stream.device().calls.size <= 170
}

test "reading backward calls the device about once for each buffer" {
  var stream = open_file(contents, capacity)
  size = each(1, 24, 64)
  for number in reverse 0..4 * capacity / size { expect_at(edit stream, number * size, size) }
  expect stream.device().calls.size == 7 and stream.device().calls.last() == :read(0, capacity)
}

// Returns a stream whose next step back will be its second, with no calls recorded.
fn after_stepping_back() -> Stream<Scripted<File>> {
  var stream = open_file(contents, capacity)
  for at in [5100, 5050] { expect_at(edit stream, at, 8) }
  stream.device().calls.clear()
  stream
}

test "one step back loads from the position, and the second from before it" {
  var stream = open_file(contents, capacity)
  for at in [5100, 5050, 5000, 4200] { expect_at(edit stream, at, 8) }
  expect stream.device().calls == [:read(5100, 1024), :read(5050, 1024), :read(4104, 1024)]
}

test "a backward load that stops before the position isn't the end of the file" {
  var stream = after_stepping_back()
  stream.device().plan_next([:short(each(1, 895, 896, 897))])
  expect_at(edit stream, 5000, 8)
  expect stream.device().calls.size == 2
}

test "a backward load that fails keeps the position, and the retry loads from there" {
  var stream = after_stepping_back()
  stream.device().plan_next([:fault(:io_error)])
  stream.seek(5000)
  expect stream.read_byte() fails Error { fault: :io_error, transferred: 0 }
  expect stream.read_byte() == contents[5000]
  expect stream.device().calls == [:read(4104, 1024), :read(5000, 1024)]
}

test "read_some reads from the device once, even on the way back" {
  var stream = after_stepping_back(), into = [u8(0); 8]
  stream.device().plan_next([:short(3)])
  stream.seek(5000)
  expect stream.read_some(edit into) == 3 and stream.device().calls == [:read(5000, 1024)]
}

test "changing the buffer's size forgets the jumps" {
  var stream = after_jumping()
  size = each(512, capacity, 2048)
  stream.set_capacity(size)
  expect_at(edit stream, 15_000, 8)
  expect stream.device().calls == [:read(15_000, size)]
}

test "and it forgets a step back" {
  var stream = after_stepping_back()
  stream.set_capacity(capacity)
  expect_at(edit stream, 5000, 8)
  expect stream.device().calls == [:read(5000, 1024)]
}

// How many bytes the device was asked to read and write.
fn moved_size(calls: [Call]) -> Int {
  calls.sum(call => if call is :read(_, size) | :write(_, size) { size } else { 0 })
}

test "filtering a file in place doesn't load a whole buffer for each line" {
  set_time_limit(120s)
  text = "0123456789abcd\r\n".bytes.repeat(65_536)
  var stream = open_file(text, each(8192, 65_536)), read_at = 0, write_at = 0
  while read_at < text.size {
    var line = List<u8>()
    stream.seek(read_at)
    read_at += stream.read_until('\n', edit line)
    stream.seek(write_at)
    stream.write(line.replace("\r", ""))
    write_at = stream.position()
  }

  stream.flush()
  stream.set_size(write_at)
  expect stream.device().inner.bytes == "0123456789abcd\n".bytes.repeat(65_536)
  expect moved_size(stream.device().calls) <= 20 * text.size
}

test "loads that a write keeps taking away halve after every 16, down to 64 bytes" {
  var stream = open_file(contents[..8192], capacity)
  for number in 0..100 {
    expect_at(edit stream, 1000 + 8 * number, 8)
    stream.seek(8 * number)
    stream.write([u8(7); 8])
  }

  sizes = stream.device().calls.filter_map(call => if call is :read(_, size) { size } else { none })
  runs = sizes.chunks_by(size => size).map(run => (run.size, run[0]))
  expect runs == [(17, 1024), (16, 512), (16, 256), (16, 128), (35, 64)]
}

fn read_a_little(edit stream: Stream<Scripted<File>>, way: Size, size: Size) {
  var into = List.filled(size, u8(0))
  match way {
    0 => _ = stream.read(edit into)
    1 => _ = stream.read_some(edit into)
    2 => _ = stream.peek(edit into)
    3 => _ = stream.read_until('\n', edit into, max_bytes: size)
    else => for _ in 0..size { _ = stream.read_byte() }
  }
}

// The reader creeps forward or backward, or jumps about. Before each read it writes close by,
// which may or may not take the buffer away. Either way, it can't go on loading what it won't read.
test "loads that keep going mostly unread don't stay large" (seed: u64) {
  (large, rounds) = (16_384, 500)
  var rng = random.new(seed), zeros = List.filled(20 * large, u8(0))
  var stream = open_file(zeros, large), offset = 6 * large
  (size, way) = (1 + rng.below(16), rng.below(5))
  stride = each(size, -size, 5 * large)
  gap = each(-size, size, rng.below(2 * large), -rng.below(2 * large))
  for _ in 0..rounds {
    offset = (offset + stride) % (13 * large)
    stream.seek(3 * large + offset + gap)
    stream.write(zeros[..size])
    stream.seek(3 * large + offset)
    read_a_little(edit stream, way, size)
  }

  // It takes some whole buffers to find out, and then no load should be more than a small part of
  // one.
  loads = stream.device().calls.filter(call => call is :read(_, _))
  expect moved_size(loads) <= 64 * large + rounds * large / 32
}

type Job = read_in_order | read_backward | patch_in_order | patch_backward | patch_chunks

fn calls_for(job: Job, record_size: Size) -> Int {
  count = 600
  var record = List.filled(record_size, u8(0))
  var stream = open_file(if job is :patch_chunks { [] } else { record.repeat(count) }, capacity)
  for step in 0..count {
    at = record_size * if job is :read_backward | :patch_backward { count - 1 - step } else { step }
    stream.seek(at)
    if job is :patch_chunks {
      stream.write(record)
      stream.seek(at)
    }

    _ = stream.read(edit record[..8])
    if job is :read_in_order | :read_backward { continue }
    stream.seek(at)
    stream.write(record[..8])
  }

  stream.flush()
  stream.device().calls.size
}

// Most of these bytes are skipped, but smaller loads would take more calls.
test "a reader who passes through its loads keeps them large" {
  expect Job.all.map(job => [24, 300, 700].map(size => calls_for(job, size)))
    == [[14, 155, 309], [18, 202, 600], [28, 310, 618], [36, 404, 1200], [316, 600, 1200]]
}
