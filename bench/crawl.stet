// Runs jobs that are quick only if no call repeats earlier work, and checks what they cost.
// test/crawl.sh runs this.

import seekbuf { Stream }
import unix
import seekbuf/simulated { File, Pipe, Scripted }

const line_count = 1 << 20

data Problem { job: Text, what: Text }

fn check(job: Str, what: Str, is_right: Bool) {
  if not is_right { fail Problem { job, what } }
}

// Unlike the clock, this doesn't count the time that other programs take.
fn cpu_time() -> Duration {
  :ok(user, system, _) = Process.resource_usage() else panic("the CPU time is unknown")
  1us * (user + system)
}

fn check_time(job: Str, start: Duration, limit: Duration) {
  check(job, "it took over {limit}", cpu_time() - start <= limit)
}

fn filter_in_place() {
  contents = "0123456789abcd\r\n".bytes.repeat(line_count)
  var file = Stream.new(Scripted.new(File.new(contents)), 1 << 20), line = List<u8>()
  var read_at = 0, write_at = 0, moved = 0
  for _ in 0..line_count {
    line.clear()
    file.seek(read_at)
    read_at += file.read_until('\n', edit line)
    line.retain(byte => byte != '\r')
    file.seek(write_at)
    file.write(line)
    write_at += line.size
    if read_at == contents.size { file.flush() }
    for call in file.device().calls.take() {
      if call is :read(_, size) | :write(_, size) { moved += size }
    }

    check("filter_in_place", "the device moved too much", moved <= 20 * contents.size)
  }

  file.set_size(write_at)
  is_right = file.device().inner.bytes == "0123456789abcd\n".bytes.repeat(line_count)
  check("filter_in_place", "the file is wrong", is_right)
  Console.print("filter_in_place: the device moved {moved >> 20} MB")
}

// Each of these is 16 bytes.
fn numbered_lines(count: Size) -> List<u8> {
  var lines = List<u8>()
  for number in 0..count { lines.extend("{number.zero_pad(15)}\n") }
  lines
}

fn change_for_each_line() {
  var pipe = Pipe.new(), lines = numbered_lines(line_count), line = List<u8>()
  start = cpu_time()
  pipe.send(lines)
  pipe.close()
  var stream = Stream.new(pipe, 16 << 20)
  for number in 0..line_count {
    line.clear()
    _ = stream.read_until('\n', edit line)
    check("change_for_each_line", "a line is wrong", line == lines[16 * number..][..16])
    stream.set_capacity(64 << (number % 2))
    if number % 256 == 0 { check_time("change_for_each_line", start, 1s) }
  }

  check("change_for_each_line", "the end is missing", stream.read_byte() is none)
  check_time("change_for_each_line", start, 1s)
  Console.print("change_for_each_line: {cpu_time() - start}")
}

fn main() {
  filter_in_place()
  change_for_each_line()
}
