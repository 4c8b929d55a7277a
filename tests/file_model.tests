// Runs the same steps on a stream and on a plain unbuffered file, while the stream's device
// transfers too little or fails.

import random { Rng }
import seekbuf { Capacity, Flushing, Stream }
import seekbuf/simulated { File, Scripted }
import ./helpers { PlannedFaults, any_bytes, any_capacity, any_outcomes, open_file }

type PlainFile { bytes: List<u8>, position: Int = 0, pushed: List<u8> = [] }

fn PlainFile.read(edit self, size: Int) -> List<u8> {
  var out = List<u8>()
  while out.size < size {
    out.push(@pushed.pop() else @bytes.get(@position) else break)
    @position += 1
  }

  out
}

fn PlainFile.peek(self, size: Int) -> List<u8> {
  var scout = copy self
  scout.read(size)
}

fn PlainFile.unread(edit self, bytes: [u8]) {
  for byte in reverse bytes {
    @pushed.push(byte)
    @position -= 1
  }
}

fn PlainFile.seek(edit self, position: Int) {
  @pushed.clear()
  @position = position
}

// Even a write that takes nothing forgets what was pushed back.
fn PlainFile.write(edit self, bytes: [u8]) {
  @pushed.clear()
  for byte in bytes {
    while @bytes.size <= @position { @bytes.push(0) }
    @bytes[@position] = byte
    @position += 1
  }
}

fn PlainFile.set_size(edit self, size: Size) {
  @pushed.clear()
  while @bytes.size > size { _ = @bytes.pop() }
  while @bytes.size < size { @bytes.push(0) }
}

// A stream and its model. Each method takes one step in both, and compares what they give.
unique type Pair {
  stream: Stream<Scripted<File>>,
  model: PlainFile,
  flushing: Flushing,
  faults: PlannedFaults = PlannedFaults.new(),
}

fn Pair.new(contents: [u8], capacity: Capacity, flushing: Flushing) -> Pair {
  stream = open_file(contents, capacity, flushing)
  Pair { stream, model: PlainFile { bytes: copy contents }, flushing }
}

fn Pair.expect_same_position(self) { expect @stream.position() == @model.position }

// With no more faults planned, a flush leaves the device with the model's bytes.
fn Pair.finish(edit self) {
  @faults.plan(edit @stream.device(), [])
  @flush()
}

fn Pair.read_byte(edit self) {
  byte = @stream.read_byte() catch _ { return @faults.note_failure() }
  expect byte == @model.read(1).first()
}

fn Pair.read(edit self, size: Size) {
  var into = List.filled(size, u8(0))
  count = @stream.read(edit into) catch error {
    expect into[..error.transferred] == @model.read(error.transferred)
    return @faults.note_failure()
  }

  expect into[..count] == @model.read(size)
}

fn Pair.read_some(edit self, size: Size) {
  var into = List.filled(size, u8(0))
  count = @stream.read_some(edit into) catch _ { return @faults.note_failure() }
  expect into[..count] == @model.read(max(count, min(size, 1)))
}

fn Pair.read_line(edit self, max_bytes: Size) {
  var line = List<u8>(), expected = @model.peek(max_bytes)
  if expected.find('\n') is some(at) { expected.truncate(at + 1) }
  count = @stream.read_until('\n', edit line, max_bytes) catch error {
    expect line == @model.read(error.transferred) and not line.has('\n')
    return @faults.note_failure()
  }

  expect line == expected and line == @model.read(count)
}

fn Pair.peek_byte(edit self) {
  byte = @stream.peek_byte() catch _ { return @faults.note_failure() }
  expect byte == @model.peek(1).first()
}

fn Pair.peek(edit self, size: Size) {
  var into = List.filled(size, u8(0))
  count = @stream.peek(edit into) catch _ { return @faults.note_failure() }
  expect into[..count] == @model.peek(size)
}

fn Pair.unread(edit self, bytes: [u8]) {
  if bytes is [byte] { @stream.unread_byte(byte) } else { @stream.unread(bytes) }
  @model.unread(bytes)
}

fn Pair.write(edit self, bytes: [u8]) {
  {
    if bytes is [byte] { @stream.write_byte(byte) } else { @stream.write(bytes) }
  } catch error {
    expect error.transferred < bytes.size
    if @model.position < 0 {
      expect error.fault == :out_of_range
      return
    }

    @model.write(bytes[..error.transferred])
    return @faults.note_failure()
  }

  if not bytes.is_empty() { @note_written(bytes) }
}

fn Pair.note_written(edit self, bytes: [u8]) {
  start = @model.position
  @model.write(bytes)
  if @flushing is :each_line and bytes.find_last('\n') is some(at) {
    end = start + at + 1
    expect @stream.device().inner.bytes.starts_with(@model.bytes[..end])
  }
}

fn Pair.flush(edit self) {
  @stream.flush() catch _ { return @faults.note_failure() }
  expect @stream.device().inner.bytes == @model.bytes and @stream.unsaved_size() == 0
}

// The file is left as the device has it, and what was pushed back stays.
fn Pair.discard_unsaved(edit self) {
  @model.bytes = @stream.device().inner.bytes
  @stream.discard_unsaved()
  expect @stream.unsaved_size() == 0
}

fn Pair.seek_by(edit self, distance: Int) {
  target = @model.position + distance
  calls = @stream.device().calls.size
  @stream.seek_by(distance) catch error {
    expect target < 0 and error.fault == :out_of_range
    return
  }

  expect @stream.device().calls.size == calls
  @model.seek(target)
}

fn Pair.seek_from_end(edit self, distance: Int) {
  target = @model.bytes.size + distance
  @stream.seek_from_end(distance) catch error {
    if error.fault == :out_of_range { expect target < 0 } else { @faults.note_failure() }
    return
  }

  @model.seek(target)
}

// Sizes and distances are small, so that steps overlap, but reach past the capacity.
fn Pair.take_any_step(edit self, edit rng: Rng, capacity: Size) {
  size = rng.below(if rng.chance(0.3) { 2 * capacity + 2 } else { 4 })
  match rng.below(19) {
    0 | 1 => @read_byte()
    2 => @read(size)
    3 => @read_some(size)
    4 | 5 => @write(any_bytes(edit rng, 1))
    6 | 7 => @write(any_bytes(edit rng, size))
    8 => @flush()
    9 | 10 => @seek_by(-2 * size + rng.below(3))
    11 => @seek_by(size)
    12 => @seek_from_end(3 - rng.below(40))
    13 => @peek_byte()
    14 => @peek(size)
    15 => @unread(any_bytes(edit rng, 1))
    16 => @unread(any_bytes(edit rng, size))
    17 => @read_line(3 * size)
    else => @faults.plan(edit @stream.device(), any_outcomes(edit rng))
  }
}

test "any mix of steps gives the bytes and positions of an unbuffered file" (seed: u64) {
  var rng = random.new(seed)
  for capacity in [1, 2, 3, 5, 8, 32] {
    contents = any_bytes(edit rng, rng.below(40))
    var pair = Pair.new(contents, capacity, Flushing.all[rng.below(2)])
    for _ in 0..300 {
      pair.take_any_step(edit rng, capacity)
      pair.expect_same_position()
    }

    pair.finish()
  }
}

test "so does a mix that sometimes gives up on its unsaved bytes" (seed: u64) {
  var rng = random.new(seed)
  for capacity in [2, 5, 32, 200] {
    contents = any_bytes(edit rng, rng.below(4 * capacity))
    var pair = Pair.new(contents, capacity, Flushing.all[rng.below(2)])
    for _ in 0..150 {
      pair.take_any_step(edit rng, capacity)
      if rng.chance(0.1) { pair.discard_unsaved() }
      pair.expect_same_position()
    }

    pair.finish()
  }
}

fn Pair.set_size(edit self, size: Size) {
  calls = @stream.device().calls.size
  @stream.set_size(size) catch error {
    if error.fault == :out_of_range { expect @model.position < 0 } else { @faults.note_failure() }
    return
  }

  expect @model.position >= 0 and @stream.device().calls[calls..] == [:set_size(size)]
  expect @stream.device().inner.bytes.size == size
  @model.set_size(size)
}

// Most cuts are near the position, where the buffered and unsaved bytes are.
test "so does a mix that sometimes sets the size" (seed: u64) {
  var rng = random.new(seed)
  for capacity in [1, 3, 8, 32, 200] {
    contents = any_bytes(edit rng, rng.below(4 * capacity))
    var pair = Pair.new(contents, capacity, Flushing.all[rng.below(2)])
    for _ in 0..150 {
      pair.take_any_step(edit rng, capacity)
      reach = if rng.chance(0.3) { 2 * capacity } else { 4 }
      size = max(pair.model.position - reach + rng.below(2 * reach), 0)
      if rng.chance(0.15) { pair.set_size(size) }
      if rng.chance(0.02) { pair.discard_unsaved() }
      pair.expect_same_position()
    }

    pair.finish()
  }
}

fn Pair.set_capacity(edit self, capacity: Capacity) {
  (calls, before) = (@stream.device().calls.size, @stream.capacity())
  @stream.set_capacity(capacity) catch _ {
    expect @stream.capacity() == before
    return @faults.note_failure()
  }

  expect @stream.capacity() == capacity and @stream.device().inner.bytes == @model.bytes
  expect @stream.device().calls[calls..].all(call => call is :write(_, _))
}

test "so does a mix that sometimes changes the buffer's size" (seed: u64) {
  var rng = random.new(seed)
  for flushing in Flushing.all {
    contents = any_bytes(edit rng, rng.below(200))
    var pair = Pair.new(contents, any_capacity(edit rng), flushing)
    for _ in 0..300 {
      pair.take_any_step(edit rng, pair.stream.capacity())
      if rng.chance(0.2) { pair.set_capacity(any_capacity(edit rng)) }
      if rng.chance(0.02) { pair.set_size(rng.below(200)) }
      if rng.chance(0.02) { pair.discard_unsaved() }
      pair.expect_same_position()
    }

    pair.finish()
  }
}

fn Pair.seek(edit self, position: Int) { @seek_by(position - @model.position) }

// The stream only changes how it loads after a run of similar moves, which random steps don't make.
test "so does a reader whose habits change" (seed: u64) {
  var rng = random.new(seed)
  capacity = 100 + rng.below(200)
  contents = any_bytes(edit rng, 2000)
  var pair = Pair.new(contents, capacity, Flushing.all[rng.below(2)])
  for _ in 0..40 {
    pair.seek((max(pair.model.position, 0) + 700 + rng.below(600)) % 2100)
    pair.read(1 + rng.below(8))
  }

  for _ in 0..60 {
    if rng.chance(0.3) { pair.seek(rng.below(2100)) }
    pair.take_any_step(edit rng, 40)
    pair.expect_same_position()
  }

  stride = 1 + rng.below(capacity / 2)
  for step in 0..60 {
    pair.seek((2100 - step * stride).floor_mod(2100))
    if rng.chance(0.5) { pair.read(stride) } else { pair.take_any_step(edit rng, 40) }
    pair.expect_same_position()
  }

  pair.finish()
}
