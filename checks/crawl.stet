// Runs jobs that are quick only if no call repeats earlier work, and checks what they cost.
// test/crawl.sh runs this.

import random { Rng }
import seekbuf { Device, Error, Stream }
import unix
import seekbuf/simulated { File, Pipe, Scripted }
import ./checking { check }

const line_count = 1 << 20

// Unlike the clock, this doesn't count the time that other programs take.
fn cpu_time() -> Duration {
  :ok(user, system, _) = Process.resource_usage() else panic("the CPU time is unknown")
  1us * (user + system)
}

fn check_time(job: Str, start: Duration, limit: Duration) {
  check(job, "it took over {limit}", cpu_time() - start <= limit)
}

fn filter_in_place() {
  contents = "0123456789abcd\r\n".bytes.repeat(line_count)
  var file = Stream.new(Scripted.new(File.new(contents)), 1 << 20), line = List<u8>()
  var read_at = 0, write_at = 0, moved = 0
  for _ in 0..line_count {
    line.clear()
    file.seek(read_at)
    read_at += file.read_until('\n', edit line)
    line.retain(byte => byte != '\r')
    file.seek(write_at)
    file.write(line)
    write_at += line.size
    if read_at == contents.size { file.flush() }
    for call in file.device().calls.take() {
      if call is :read(_, size) | :write(_, size) { moved += size }
    }

    check("filter_in_place", "the device moved too much", moved <= 20 * contents.size)
  }

  file.set_size(write_at)
  is_right = file.device().inner.bytes == "0123456789abcd\n".bytes.repeat(line_count)
  check("filter_in_place", "the file is wrong", is_right)
  Console.print("filter_in_place: the device moved {moved >> 20} MB")
}

// Each of these is 16 bytes.
fn numbered_lines(count: Size) -> List<u8> {
  var lines = List<u8>()
  for number in 0..count { lines.extend("{number.zero_pad(15)}\n") }
  lines
}

fn change_for_each_line() {
  var pipe = Pipe.new(), lines = numbered_lines(line_count), line = List<u8>()
  start = cpu_time()
  pipe.send(lines)
  pipe.close()
  var stream = Stream.new(pipe, 16 << 20)
  for number in 0..line_count {
    line.clear()
    _ = stream.read_until('\n', edit line)
    check("change_for_each_line", "a line is wrong", line == lines[16 * number..][..16])
    stream.set_capacity(64 << (number % 2))
    if number % 256 == 0 { check_time("change_for_each_line", start, 1s) }
  }

  check("change_for_each_line", "the end is missing", stream.read_byte() is none)
  check_time("change_for_each_line", start, 1s)
  Console.print("change_for_each_line: {cpu_time() - start}")
}

fn peek_until_it_arrives() {
  job = "peek_until_it_arrives"
  message = numbered_lines(4 * line_count)
  start = cpu_time()
  var stream = Stream.new(Pipe.new()), seen = List.filled(message.size, u8(0)), failures = 0
  var count = 0
  for piece in message.chunks(4096) {
    stream.device().send(piece)
    count = stream.peek(edit seen) catch Error { fault: :would_block, transferred: 0 } {
      failures += 1
      0
    }

    check_time(job, start, 2s)
  }

  check(job, "the last peek is wrong", count == message.size and seen == message)
  check(job, "an earlier peek is wrong", failures == 16_383 and stream.position() == 0)
  seen.fill(0)
  check(job, "the read is wrong", stream.read(edit seen) == message.size and seen == message)
  check_time(job, start, 2s)
  Console.print("{job}: {cpu_time() - start}")
}

// Each of these moves only a few bytes.
type SmallCall =
  | read_byte
  | read_some
  | read_line
  | peek
  | failed_peek
  | unread
  | unread_and_read
  | write
  | flush
  | discard_unsaved
  | set_capacity

fn make_call<D: Device>(
  edit stream: Stream<Scripted<D>>,
  call: SmallCall,
  edit large: [u8],
  edit rng: Rng,
) {
  var few = List.filled(1 + rng.below(16), u8(0))
  match call {
    :read_byte => _ = stream.read_byte()
    :read_some => _ = stream.read_some(edit few)
    :read_line => _ = stream.read_until('\n', edit few)
    :peek => _ = stream.peek(edit few)
    :failed_peek => {
      stream.flush()
      stream.device().plan_next([:short(few.size), :fault(:would_block)])
      _ = stream.peek(edit large) catch Error { fault: :would_block, .. } { return }
      panic("the peek should have failed")
    }
    :unread => stream.unread(few)
    :unread_and_read => {
      stream.unread(few)
      _ = stream.read(edit few)
    }
    :write => stream.write(few)
    :flush => stream.flush()
    :discard_unsaved => stream.discard_unsaved()
    :set_capacity => stream.set_capacity(1 + rng.below(200))
  }
}

const held_size = 4 << 20

type Holding = read_ahead | peeked | pushed_back

// Repeats a few calls, chosen at random. Were any of them to copy the input, it would take seconds.
fn repeat_calls<D: Device>(take device: D, edit large: [u8], edit rng: Rng) {
  holding = Holding.all[rng.below(3)]
  capacity = if holding is :read_ahead { held_size } else { 64 }
  var stream = Stream.new(Scripted.new(device), capacity, mode: :append)
  match holding {
    :read_ahead => _ = stream.peek_byte()
    :peeked => _ = stream.peek(edit large[..held_size])
    :pushed_back => stream.unread(large[..held_size])
  }

  calls = List.filled_by(1 + rng.below(4), _ => SmallCall.all[rng.below(SmallCall.all.size)])
  start = cpu_time()
  for round in 0..=8192 {
    for call in calls { make_call(edit stream, call, edit large, edit rng) }
    if round % 256 == 0 {
      check_time("{calls} on input that's {holding}", start, 250ms)
    }
  }
}

fn repeat_small_calls() {
  var rng = random.new(1), input = numbered_lines(2 * held_size / 16), large = copy input
  for _ in 0..400 {
    var pipe = Pipe.new(1 << 20)
    pipe.send(input)
    repeat_calls(pipe, edit large, edit rng)
    repeat_calls(File.new(input), edit large, edit rng)
  }

  Console.print("repeat_small_calls: none is slow")
}

fn main() {
  filter_in_place()
  repeat_small_calls()
  change_for_each_line()
  peek_until_it_arrives()
}
