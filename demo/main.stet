// A tour of the package: a prompt, an edit in place, and a write that has to be retried.

import seekbuf { Device, Stream }
import seekbuf/simulated { File, Scripted, Terminal }

// The prompt has no line break, so it's the tie that puts it on the screen.
fn ask_for_name() {
  var input = Stream.new(Terminal.new()).tie(Stream.new(Terminal.new(), flushing: :each_line))
  input.device().input.type_keys("Ada\n")

  input.device().output.write("Name? ")
  var name = List<u8>()
  _ = input.read_until('\n', edit name)
  input.device().output.write(concat(["Hello, ", name]))
  Console.print("screen: {input.device().output.device().screen.utf8_lossy().trim()}")
}

// Reads digits, and pushes back the byte that ends them.
fn read_number<D: Device>(edit stream: Stream<D>) -> Int {
  var number = 0
  while stream.read_byte() is some(byte) {
    digit = byte.to_digit(10) else {
      stream.unread_byte(byte)
      break
    }

    number = number * 10 + digit
  }

  number
}

// All of the reading, seeking and writing happens in the buffer.
fn count_a_visit() {
  var file = Stream.new(Scripted.new(File.new("visits=0041;owner=ada")))
  var key = List<u8>()
  _ = file.read_until('=', edit key)
  start = file.position()
  visits = read_number(edit file)
  file.seek(start)
  file.write((visits + 1).zero_pad(4))
  file.flush()
  Console.print("file:   {file.device().inner.bytes.utf8_lossy()}")
  Console.print("calls:  {file.device().calls}")
}

// A failure says how many bytes were taken, so the retry starts just after them.
fn write_despite_interruptions() {
  var file = Stream.new(Scripted.new(File.new()), capacity: 8)
  file.device().plan_next([:short(5), :fault(:interrupted), :short(3), :fault(:interrupted)])

  var rest = "every byte exactly once".bytes
  loop {
    file.write(rest) catch error {
      if error.fault != :interrupted { fail error }
      Console.print("retry:  {error}")
      rest = rest[error.transferred..]
      continue
    }

    break
  }

  file.flush()
  Console.print("file:   {file.device().inner.bytes.utf8_lossy()}")
}

fn main() {
  ask_for_name()
  count_a_visit()
  write_despite_interruptions()
}
