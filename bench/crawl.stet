// Runs jobs that are quick only if no call repeats earlier work, and checks what they cost.
// test/crawl.sh runs this.

import seekbuf { Stream }
import seekbuf/simulated { File, Scripted }

const line_count = 1 << 20

data Problem { job: Text, what: Text }

fn check(job: Str, what: Str, is_right: Bool) {
  if not is_right { fail Problem { job, what } }
}

fn filter_in_place() {
  contents = "0123456789abcd\r\n".bytes.repeat(line_count)
  var file = Stream.new(Scripted.new(File.new(contents)), 1 << 20), line = List<u8>()
  var read_at = 0, write_at = 0, moved = 0
  for _ in 0..line_count {
    line.clear()
    file.seek(read_at)
    read_at += file.read_until('\n', edit line)
    line.retain(byte => byte != '\r')
    file.seek(write_at)
    file.write(line)
    write_at += line.size
    if read_at == contents.size { file.flush() }
    for call in file.device().calls.take() {
      if call is :read(_, size) | :write(_, size) { moved += size }
    }

    check("filter_in_place", "the device moved too much", moved <= 20 * contents.size)
  }

  file.set_size(write_at)
  is_right = file.device().inner.bytes == "0123456789abcd\n".bytes.repeat(line_count)
  check("filter_in_place", "the file is wrong", is_right)
  Console.print("filter_in_place: the device moved {moved >> 20} MB")
}

fn main() { filter_in_place() }
