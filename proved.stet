// Claims that take several calls to state, or that are about a particular device. Each call's own
// claims are beside its code, and hold for any device that gives a view.
//
// There's a section for each rule. A claim that names no view speaks only of plain bytes, so a
// mistake in a view couldn't hide the harm that it rules out. Keep it that way.

import ./device_calls { append_some, read_some, write_some }
import ./model { overwritten, writes_join }
import ./seekbuf { Capacity, Device, Error, Flushing, Mode, Parts, Stream, Tied }
import ./simulated { File, Outcome, Pipe, Scripted, Terminal }

// ## Reading, seeking and pushing back

// Reading, peeking and pushing back don't damage a file.
// It names no view.
pub fn look_and_flush(contents: [u8], capacity: Capacity, edit into: [u8], pushed: [u8]) -> File
    fails Error {
  claim if succeeds { result.bytes == contents }

  var stream = Stream.new(File.new(contents), capacity)
  _ = stream.read(edit into)
  stream.unread(pushed)
  _ = stream.peek(edit into)
  stream.flush()
  stream.into_parts().device
}

// Pushed-back bytes are the next to be read, even if the unsaved ones are discarded first.
pub fn push_back_and_discard<D: Device>(edit stream: Stream<D>, bytes: [u8], byte: u8) {
  claim if (old stream).view().kind is not :unknown { stream.view().starts_with([byte] + bytes) }

  stream.unread(bytes)
  stream.unread_byte(byte)
  stream.discard_unsaved()
}

// Seeking to a part of a file that's in the buffer, and reading it, leaves the device alone.
pub fn seek_and_read<D: Device>(edit stream: Stream<D>, at: Size, edit into: [u8]) -> Size
    fails Error {
  claim if (old stream).view().kind is :file and (old stream).buffers(at, into.size) {
    succeeds and identical(stream.device(), old stream.device())
  }

  stream.seek(at)
  stream.read(edit into)
}

// ## Writing, retrying and flushing by line

// What's written to a file reads back, before any flush.
// It names no view.
pub fn write_and_read_back(
  contents: [u8],
  capacity: Capacity,
  flushing: Flushing,
  plan: [Outcome],
  at: Int,
  bytes: [u8],
) -> List<u8> fails Error {
  claim if succeeds { result == bytes }

  var stream = Stream.new(Scripted.new(File.new(contents)), capacity, flushing)
  stream.device().plan_next(plan)
  stream.seek(at)
  stream.write(bytes)
  stream.seek(at)
  var into = List.filled(bytes.size, u8(0))
  into.truncate(stream.read(edit into))
  into
}

// However often a write fails, retrying from where it stopped puts each byte on the device once.
pub fn retry_until_saved<D: Device>(edit stream: Stream<D>, bytes: [u8], max_tries: Size) -> Bool {
  spec before = (old stream).view()
  spec at = (old stream).position()
  spec appends = (old stream).appends()
  claim if result and (before.is_channel() or (before.kind is :file and appends)) {
    stream.device().view().contents == before.contents + bytes
  }

  claim if result and before.kind is :file and not appends {
    stream.device().view().contents == overwritten(before.contents, at, bytes)
  }

  var done: Size = 0
  for _ in 0..max_tries {
    invariant done <= bytes.size and stream.position() == (old stream).position_after(done)
    invariant stream.has_written(old stream, bytes[..done])

    rest = bytes[done..]
    taken = {
      stream.write(rest)
      rest.size
    } catch error {
      error.transferred
    }

    proof writes_join(before.contents, at, bytes[..done], rest[..taken])
    done += taken
    if done == bytes.size {
      stream.flush() catch _ { continue }
      return true
    }
  }

  false
}

// When a write that flushes by line returns, the device has everything up to each line break.
pub fn write_lines<D: Device>(edit stream: Stream<D>, bytes: [u8]) fails Error {
  spec before = (old stream).view()
  spec is_in_place = before.kind is :file and not (old stream).appends()
  spec start = if is_in_place { (old stream).position() } else { before.contents.size }
  claim if succeeds and (old stream).saves_each_line() and bytes.find_last('\n') is some(at) {
    stream.view().contents[..start + at + 1].is_prefix_of(stream.device().view().contents)
  }

  stream.write(bytes)
}

// ## Pipes and terminals keep their input

// A write to a pipe, even one that fails, doesn't lose the input that was read ahead.
// It names no view.
pub fn read_after_writing(
  input: [u8],
  capacity: Capacity,
  flushing: Flushing,
  plan: [Outcome],
  output: [u8],
) -> u8? fails Error {
  claim if succeeds { result == input.get(1) }

  var pipe = Pipe.new()
  pipe.send(input)
  var stream = Stream.new(Scripted.new(pipe), capacity, flushing)
  stream.device().plan_next(plan)
  _ = stream.read_byte()
  stream.write(output) catch _ {}
  stream.read_byte()
}

// The far end of an open pipe can send more at any time, and the stream's claims still apply.
pub fn send_more(edit stream: Stream<Pipe>, bytes: [u8]) {
  spec before = (old stream).view()
  claim if before.kind is :open_pipe {
    stream.view().kind is :open_pipe and stream.view().input == before.input + bytes
  }

  stream.device().send(bytes)
}

// ## Handing a pipe on

// This is how README.md hands a pipe on. The new stream has all of the old one's input.
pub fn hand_on<D: Device>(take stream: Stream<D>, capacity: Capacity) -> Stream<D> {
  require stream.unsaved_size() == 0
  claim if stream.view().is_channel() { result.view() == stream.view() }

  Parts { device, input, .. } = stream.into_parts()
  var next = Stream.new(device, capacity)
  next.unread(input)
  next
}

// Whoever takes a pipe over from a stream gets the byte after the one that the stream read.
// It names no view.
pub fn read_after_handing_on(input: [u8], capacity: Capacity, plan: [Outcome]) -> u8? fails Error {
  claim if succeeds { result == input.get(1) }

  var pipe = Pipe.new()
  pipe.send(input)
  var stream = Stream.new(Scripted.new(pipe), capacity)
  stream.device().plan_next(plan)
  _ = stream.read_byte()
  stream.discard_unsaved()
  var next = hand_on(stream, capacity)
  next.read_byte()
}

// ## Appending to a log

// A write that appends, even one that fails, keeps the position and what was left to read.
pub fn append_and_keep_input<D: Device>(edit stream: Stream<D>, bytes: [u8]) fails Error {
  spec before = (old stream).view()
  claim if (old stream).appends() { stream.position() == (old stream).position() }
  claim if (old stream).appends() and before.kind is :file {
    before.input.is_prefix_of(stream.view().input)
  }

  stream.write(bytes)
}

// Another writer can add to a file at any time. Its bytes come before an appending stream's unsaved
// ones, which are unchanged, and the stream's claims still apply.
pub fn add_meanwhile(edit stream: Stream<File>, bytes: [u8]) {
  spec before = (old stream).view()
  spec saved = old stream.device().bytes
  claim if (old stream).appends() and before.kind is :file {
    stream.view().kind is :file
      and stream.view().contents == saved + bytes + before.contents[saved.size..]
  }

  stream.device().bytes.extend(bytes)
}

// Whatever another writer adds before a flush, the file keeps every byte, once and in order. This
// also returns how many of the stream's bytes were saved before the other's.
// It names no view.
pub fn append_beside_another(
  contents: [u8],
  capacity: Capacity,
  flushing: Flushing,
  plan: [Outcome],
  mine: [u8],
  theirs: [u8],
) -> (File, Int) fails Error {
  claim if succeeds {
    result.0.bytes == contents + mine[..result.1] + theirs + mine[result.1..]
  }

  var stream = Stream.new(Scripted.new(File.new(contents)), capacity, flushing, :append)
  stream.device().plan_next(plan)
  stream.write(mine)
  saved_size = mine.size - stream.unsaved_size()
  stream.device().inner.bytes.extend(theirs)
  stream.flush()
  (stream.into_parts().device.inner, saved_size)
}

// This is how README.md adds a record to a log. Whatever was unsaved and whatever fails, the log
// keeps every earlier byte, and gains only the record's. It's left with just part of the record
// only if the cut fails too.
pub fn add_record(edit log: Stream<Scripted<File>>, record: Str) fails Error {
  spec before = (old log).view().contents
  spec is_log = (old log).appends() and (old log).view().kind is :file
  claim if is_log {
    log.view().kind is :file
      and before.is_prefix_of(log.view().contents)
      and log.view().contents.is_prefix_of(before + record.bytes)
  }

  claim if is_log and succeeds { log.device().inner.bytes == before + record.bytes }
  claim if is_log and fails and Stream.set_size never failed _ { log.view().contents == before }

  log.flush()  // Otherwise a failure would discard earlier records along with this one.
  size = log.size()
  {
    log.write(record)
    log.flush()
  } catch error {
    log.discard_unsaved()  // Otherwise set_size would try to save them first.
    log.set_size(size)
    fail error
  }
}

// ## Setting a file's size

// Nothing that was read ahead, pushed back or unsaved comes back when a cut file grows again.
// It names no view.
pub fn read_past_cut(
  contents: [u8],
  capacity: Capacity,
  mode: Mode,
  bytes: [u8],
  cut: Size,
  size: Size,
) -> u8? fails Error {
  claim if succeeds and cut < size { result == 0 }

  var stream = Stream.new(File.new(contents), capacity, mode: mode)
  _ = stream.read_byte()
  stream.write(bytes)
  stream.seek(cut + bytes.size)
  stream.unread(bytes)
  stream.set_size(cut)
  stream.set_size(size)
  stream.read_byte()
}

// A flush doesn't put back what was cut from a file, whatever the stream held.
pub fn flush_after_cut<D: Device>(edit stream: Stream<D>, cut: Size) fails Error {
  claim if succeeds and (old stream).view().kind is :file {
    stream.device().view().contents.size == cut
  }

  stream.set_size(cut)
  stream.flush()
}

// A stream with nothing to append can set any size that its file has room for.
pub fn set_size_with_room(edit stream: Stream<File>, size: Size) fails Error {
  spec must_save = (old stream).appends() and (old stream).unsaved_size() > 0
  spec has_room = size <= old stream.device().max_size
  claim if has_room and not must_save and 0 <= (old stream).position() <= 1 << 59 { succeeds }

  stream.set_size(size)
}

// ## Changing the buffer's size

// However often a change of the buffer's size fails, retrying it leaves the device with just the
// bytes that were written, and the stream with the same ones to read.
pub fn retry_until_changed<D: Device>(
  edit stream: Stream<D>,
  capacity: Capacity,
  max_tries: Size,
) -> Bool {
  spec before = (old stream).view()
  claim stream.view().is_same_as(before)
  claim if result and before.kind is not :unknown {
    stream.device().view().contents == before.contents
  }

  for _ in 0..max_tries {
    stream.set_capacity(capacity) catch _ { continue }
    return true
  }

  false
}

// What's written before and after a change reaches the file once, even if the first try fails.
// It names no view.
pub fn write_across_change(
  capacity: Capacity,
  new_capacity: Capacity,
  flushing: Flushing,
  mode: Mode,
  plan: [Outcome],
  first: [u8],
  second: [u8],
) -> File fails Error {
  claim if succeeds { result.bytes == first + second }

  var stream = Stream.new(Scripted.new(File.new()), capacity, flushing, mode)
  stream.device().plan_next(plan)
  stream.write(first)
  stream.set_capacity(new_capacity) catch _ { stream.set_capacity(new_capacity) }
  stream.write(second)
  stream.flush()
  stream.into_parts().device.inner
}

// A change doesn't lose the input that was read ahead from a pipe.
// It names no view.
pub fn read_across_change(
  input: [u8],
  capacity: Capacity,
  new_capacity: Capacity,
  plan: [Outcome],
) -> u8? fails Error {
  claim if succeeds { result == input.get(1) }

  var pipe = Pipe.new()
  pipe.send(input)
  var stream = Stream.new(Scripted.new(pipe), capacity)
  stream.device().plan_next(plan)
  _ = stream.read_byte()
  stream.set_capacity(new_capacity)
  stream.read_byte()
}

// Changing a tied input's buffer neither flushes nor changes its output.
pub fn change_tied_input<D: Device, O: Device>(edit stream: Stream<Tied<D, O>>, capacity: Capacity)
    fails Error {
  claim identical(stream.device().output, old stream.device().output)

  stream.set_capacity(capacity)
}

// ## The claims apply after any run of calls

pub type Call =
  | read_byte
  | read
  | read_some
  | read_until
  | peek_byte
  | peek
  | write_byte
  | write
  | flush
  | set_capacity(Capacity)

fn make_call<D: Device>(edit stream: Stream<D>, call: Call, edit bytes: List<u8>, byte: u8)
    fails Error {
  match call {
    :read_byte => _ = stream.read_byte()
    :read => _ = stream.read(edit bytes)
    :read_some => _ = stream.read_some(edit bytes)
    :read_until => _ = stream.read_until(byte, edit bytes)
    :peek_byte => _ = stream.peek_byte()
    :peek => _ = stream.peek(edit bytes)
    :write_byte => stream.write_byte(byte)
    :write => stream.write(bytes)
    :flush => stream.flush()
    :set_capacity(capacity) => stream.set_capacity(capacity)
  }
}

// Nothing is claimed about the bytes of a stream whose kind is unknown, but no run of calls leads
// there. Being generic, this also has each of those calls proved for any device, and not just for
// the ones that this file names.
pub fn make_calls<D: Device>(
  take device: D,
  capacity: Capacity,
  flushing: Flushing,
  mode: Mode,
  calls: [Call],
  edit bytes: List<u8>,
  byte: u8,
) -> D {
  spec kind = (old device).view().kind
  claim kind is :unknown or result.view().kind == kind

  var stream = Stream.new(device, capacity, flushing, mode)
  for call in calls {
    invariant kind is :unknown or stream.view().kind == kind

    make_call(edit stream, call, edit bytes, byte) catch _ {}
  }

  stream.discard_unsaved()
  stream.into_parts().device
}

// ## A call only fails if its device does

// A stream that refused every call would meet most claims. But from a position that's in range, it
// only fails if a transfer to or from its device does.
spec fn has_device_failed() -> Bool {
  read_some failed _ or write_some failed _ or append_some failed _
}

pub fn on_file(edit stream: Stream<Scripted<File>>, call: Call, edit bytes: List<u8>, byte: u8)
    fails Error {
  claim if fails and 0 <= (old stream).position() <= 1 << 59 { has_device_failed() }

  make_call(edit stream, call, edit bytes, byte)
}

pub fn on_pipe(edit stream: Stream<Scripted<Pipe>>, call: Call, edit bytes: List<u8>, byte: u8)
    fails Error {
  claim if fails and 0 <= (old stream).position() <= 1 << 59 { has_device_failed() }

  make_call(edit stream, call, edit bytes, byte)
}
