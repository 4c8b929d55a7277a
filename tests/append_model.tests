// Takes random steps on appending streams, while other writers add to the file and the device
// transfers too little or fails.

import random { Rng }
import seekbuf { Capacity, Device, Error, Flushing, Offset, Stream }
import seekbuf/simulated { File, Outcome, Scripted }
import ./helpers { PlannedFaults, any_bytes, any_capacity, any_outcomes, open_log }

const others_byte: u8 = 'X'

// A file that another writer may add to just before any call, even in the middle of a stream's.
type BusyFile { scripted: Scripted<File>, rng: Rng }

fn BusyFile.let_others_in(edit self) {
  if @rng.chance(0.2) { @scripted.inner.bytes.push(others_byte) }
}

BusyFile is Device {
  fn is_seekable(self) -> Bool { true }

  fn read(edit self, at: Offset, edit into: [u8]) -> Size {
    @let_others_in()
    @scripted.read(at, edit into)
  }

  fn write(edit self, _at: Offset, _bytes: [u8]) -> Size { panic("a log is only appended to") }

  fn size(edit self) -> Size {
    @let_others_in()
    @scripted.size()
  }

  fn write_at_end(edit self, bytes: [u8]) -> Size {
    expect not bytes.is_empty()
    @let_others_in()
    @scripted.write_at_end(bytes)
  }

  fn set_file_size(edit self, size: Size) { @scripted.set_file_size(size) }
}

// A stream, and what its user should see.
unique type Logbook {
  stream: Stream<BusyFile>,
  flushing: Flushing,
  file: List<u8>,
  unsaved: List<u8> = [],
  pushed: List<u8> = [],
  position: Int = 0,
  faults: PlannedFaults = PlannedFaults.new(),
}

fn Logbook.new(file: [u8], capacity: Capacity, flushing: Flushing, seed: u64) -> Logbook {
  device = BusyFile { scripted: Scripted.new(File.new(file)), rng: random.new(seed) }
  Logbook { stream: Stream.new(device, capacity, flushing, :append), flushing, file: copy file }
}

// With no more faults planned, a flush saves everything.
fn Logbook.finish(edit self) {
  @faults.plan(edit @stream.device().scripted, [])
  @flush()
}

// The file has only grown, by others' bytes and by the oldest unsaved ones.
fn Logbook.catch_up(edit self) {
  file = @stream.device().scripted.inner.bytes
  expect file.starts_with(@file)
  saved = file[@file.size..].filter(byte => byte != others_byte)
  expect @unsaved.starts_with(saved)
  @unsaved.remove_range(0, saved.size)
  @file = file
}

// These are the next bytes. If the input ended after them, nothing was left unsaved.
fn Logbook.expect_next(edit self, bytes: [u8], has_ended: Bool) {
  @catch_up()
  input = @pushed + @file[min(@position + @pushed.size, @file.size)..]
  expect input.starts_with(bytes)
  if has_ended { expect input == bytes and @unsaved.is_empty() }
}

fn Logbook.read(edit self, size: Size) {
  var into = List.filled(size, u8(0)), has_failed = false
  count = @stream.read(edit into) catch error {
    @faults.note_failure()
    has_failed = true
    error.transferred
  }

  @expect_next(into[..count], count < size and not has_failed)
  @pushed.remove_range(0, min(count, @pushed.size))
  @position += count
}

fn Logbook.peek(edit self, size: Size) {
  var into = List.filled(size, u8(0))
  count = @stream.peek(edit into) catch _ { return @faults.note_failure() }
  @expect_next(into[..count], count < size)
}

fn Logbook.unread(edit self, bytes: [u8]) {
  @stream.unread(bytes)
  @pushed = bytes + @pushed
  @position -= bytes.size
}

fn Logbook.seek(edit self, position: Size) {
  @stream.seek(position)
  (@position, @pushed) = (position, [])
}

fn Logbook.write(edit self, bytes: [u8]) {
  {
    if bytes is [byte] { @stream.write_byte(byte) } else { @stream.write(bytes) }
  } catch error {
    expect error.transferred < bytes.size
    @unsaved.extend(bytes[..error.transferred])
    return @faults.note_failure()
  }

  @unsaved.extend(bytes)
  @catch_up()
  expect @flushing is :when_full or not @unsaved.has('\n')
}

fn Logbook.flush(edit self) {
  @stream.flush() catch _ { return @faults.note_failure() }
  @catch_up()
  expect @unsaved.is_empty()
}

fn Logbook.discard_unsaved(edit self) {
  @stream.discard_unsaved()
  @unsaved.clear()
}

fn Logbook.check_size(edit self) {
  size = @stream.size() catch _ { return @faults.note_failure() }
  @catch_up()
  expect size == @file.size + @unsaved.size
}

// The cut is within what was already on the device, so it takes all that was unsaved.
fn Logbook.cut(edit self, size: Size) {
  @stream.set_size(size) catch error {
    if error.fault == :out_of_range { expect @position < 0 } else { @faults.note_failure() }
    return
  }

  @file.truncate(size)
  (@unsaved, @pushed) = ([], [])
  expect @position >= 0 and @stream.device().scripted.inner.bytes == @file
}

fn Logbook.take_any_step(edit self, edit rng: Rng, capacity: Size) {
  size = rng.below(if rng.chance(0.3) { 2 * capacity + 2 } else { 4 })
  match rng.below(18) {
    0..=5 => @write(any_bytes(edit rng, size))
    6..=8 => @read(size)
    9 => @peek(size)
    10 => @unread(any_bytes(edit rng, size))
    11 => @seek(max(@position - 2 * size, 0))
    12 => @seek(max(@file.size + 2 - size, 0))
    13 => if rng.chance(0.3) { @discard_unsaved() } else { @flush() }
    14 => @check_size()
    15 => @cut(max(@file.size - size, 0))
    else => @faults.plan(edit @stream.device().scripted, any_outcomes(edit rng))
  }

  @catch_up()
  expect @stream.position() == @position and @stream.unsaved_size() == @unsaved.size <= capacity
}

test "each byte is appended once and in order, and reads see the shared file" (seed: u64) {
  var rng = random.new(seed)
  for capacity in [1, 2, 3, 8, 32] {
    file = any_bytes(edit rng, rng.below(40))
    var log = Logbook.new(file, capacity, Flushing.all[rng.below(2)], seed +% 1)
    for _ in 0..200 { log.take_any_step(edit rng, capacity) }
    log.finish()
  }
}

fn Logbook.set_capacity(edit self, capacity: Capacity) {
  before = @stream.capacity()
  @stream.set_capacity(capacity) catch _ {
    @catch_up()
    expect @stream.capacity() == before
    return @faults.note_failure()
  }

  @catch_up()
  expect @stream.capacity() == capacity and @unsaved.is_empty()
}

test "so it is when the buffer's size keeps changing" (seed: u64) {
  var rng = random.new(seed)
  for flushing in Flushing.all {
    file = any_bytes(edit rng, rng.below(40))
    var log = Logbook.new(file, 8, flushing, seed +% 1)
    for _ in 0..200 {
      if rng.chance(0.2) { log.set_capacity(any_capacity(edit rng)) }
      log.take_any_step(edit rng, log.stream.capacity())
    }

    log.finish()
  }
}

// A record is a line of one letter, which is its writer's.
unique type Writer { stream: Stream<Scripted<File>>, letter: u8, records: List<List<u8>> = [] }

// The device fails, but never stops short.
fn Writer.take_any_step(edit self, edit rng: Rng) {
  record = List.filled(1 + rng.below(12), @letter) + ['\n']
  @stream.device().plan_next([Outcome.normal, :fault(:interrupted), :normal][rng.below(3)..])
  {
    match rng.below(8) {
      0 => @stream.flush()
      1 => _ = @stream.read_byte()
      else => {
        @stream.write(record)
        @records.push(record)
      }
    }
  } catch Error { fault: :interrupted, transferred: 0 } {}
}

test "several streams share a file, and no record is split, lost or out of order" (seed: u64) {
  var rng = random.new(seed), file = File.new()
  var writers = List.filled_by(4, index => Writer {
    stream: open_log("", 1 + rng.below(40), Flushing.all[index % 2]),
    letter: "abcd"[index],
  })

  for _ in 0..200 {
    edit writer = writers[rng.below(writers.size)]
    swap(edit file, edit writer.stream.device().inner)
    writer.take_any_step(edit rng)
    swap(edit file, edit writer.stream.device().inner)
  }

  for edit writer in writers {
    swap(edit file, edit writer.stream.device().inner)
    writer.stream.device().plan_next([])
    writer.stream.flush()
    swap(edit file, edit writer.stream.device().inner)
  }

  lines = file.bytes.split('\n').map(line => line + ['\n'])
  for writer in writers {
    expect lines.filter(line => line[0] == writer.letter) == writer.records
  }
}
