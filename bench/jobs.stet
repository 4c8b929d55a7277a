// A runtime library's everyday work, with the default buffer. mix.stet times these jobs, and
// checks/full_load.stet checks their answers.

import random { Rng }
import seekbuf { Device, Flushing, Parts, Stream, untie }
import seekbuf/simulated { File, Pipe, Scripted, Terminal }

const text_size = 256 << 20
pub const record_size = 64
pub const record_count = 1 << 20
pub const million = 1_000_000

// What the jobs work on.
pub unique type Inputs {
  pub text: Stream<File>,
  pub records: Stream<File>,
  pub piece_sizes: List<u8>,
  pub rng: Rng,
}

pub fn Inputs.new() -> Inputs {
  var rng = random.new(1)
  text = make_text(edit rng)
  records = Stream.new(File.new(text[..record_count * record_size]))
  piece_sizes = List.filled_by(million, _ => u8(1 + rng.below(40)))
  Inputs { text: Stream.new(File { bytes: text }), records, piece_sizes, rng }
}

// Lines of 20 to 120 bytes, made of words of 1 to 10 letters.
fn make_text(edit rng: Rng) -> List<u8> {
  var prose = List<u8>(), text = List<u8>()
  while prose.size < million {
    for _ in 0..=rng.below(10) { prose.push(u8('a' + rng.below(26))) }
    prose.push(' ')
  }

  while text.size < text_size - 120 {
    start = rng.below(million - 120)
    text.extend(prose[start..start + 19 + rng.below(101)])
    text.push('\n')
  }

  text
}

fn finish(take output: Stream<File>) -> List<u8> {
  output.flush()
  Parts { device: file, .. } = output.into_parts()
  take file.bytes
}

pub fn copy_bytes(edit input: Stream<File>) -> List<u8> {
  var output = Stream.new(File.new())
  while input.read_byte() is some(byte) { output.write_byte(byte) }
  finish(output)
}

// Peeks to skip the blanks, and pushes back the byte that ends each word.
pub fn split_words(edit input: Stream<File>) -> Int {
  var words = 0, sum = 0
  while input.peek_byte() is some(first) {
    if first <= ' ' {
      _ = input.read_byte()
      continue
    }

    while input.read_byte() is some(byte) {
      if byte <= ' ' {
        input.unread_byte(byte)
        break
      }

      sum += byte
    }

    words += 1
  }

  words + sum
}

pub fn read_lines(edit input: Stream<File>) -> Int {
  var line = List<u8>(), sum = 0
  while input.read_until('\n', edit line) > 0 {
    sum += line.size * line[0]
    line.clear()
  }

  sum
}

pub fn write_pieces(text: [u8], sizes: [u8], flushing: Flushing) -> List<u8> {
  write_in_pieces(Stream.new(File.new(), flushing: flushing), text, sizes)
}

pub fn append_pieces(text: [u8], sizes: [u8], flushing: Flushing) -> List<u8> {
  write_in_pieces(Stream.new(File.new(), flushing: flushing, mode: :append), text, sizes)
}

fn write_in_pieces(take stream: Stream<File>, text: [u8], sizes: [u8]) -> List<u8> {
  var output = take stream, at = 0
  while at < text.size {
    for size in sizes {
      end = min(at + size, text.size)
      output.write(text[at..end])
      at = end
      if at == text.size { break }
    }
  }

  finish(output)
}

pub fn copy_blocks(edit input: Stream<File>) -> List<u8> {
  var output = Stream.new(File.new()), block = List.filled(1 << 20, u8(0))
  loop {
    count = input.read(edit block)
    if count == 0 { return finish(output) }
    output.write(block[..count])
  }
}

// Adds one to a counter in the record at the position.
fn patch(edit records: Stream<File>) {
  var record = [u8(0); record_size]
  if records.read(edit record) < record_size { panic("a record is missing") }
  record.store_le64(8, record.load_le64(8) +% 1)
  records.seek_by(-record_size)
  records.write(record)
}

pub fn patch_in_order(edit records: Stream<File>) {
  for _ in 0..record_count { patch(edit records) }
  records.flush()
}

pub fn patch_scattered(edit records: Stream<File>, edit rng: Rng) {
  for _ in 0..million {
    records.seek(rng.below(record_count) * record_size)
    patch(edit records)
  }

  records.flush()
}

pub fn read_backward(edit records: Stream<File>) -> Int {
  var record = [u8(0); record_size], sum: u64 = 0
  for number in reverse 0..records.size() / record_size {
    records.seek(number * record_size)
    _ = records.read(edit record)
    sum = sum *% 31 +% record.load_le64(8)
  }

  Int.wrap(sum)
}

pub fn write_chunks(text: [u8], edit rng: Rng) -> List<u8> {
  var output = Stream.new(File.new())
  for number in 0..million {
    start = output.position()
    output.write(u32(0).le_bytes())
    output.write(text[number..number + 50 + rng.below(451)])
    end = output.position()
    output.seek(start)
    output.write(u32(end - start - 4).le_bytes())
    output.seek(end)
  }

  finish(output)
}

// The far end sends each request back as its reply.
pub fn exchange_lines(text: [u8], edit rng: Rng) -> Int {
  var pipe = Stream.new(Scripted.new(Pipe.new()), flushing: :each_line)
  var reply = List<u8>(), at = 0, sum = 0
  for _ in 0..million {
    if rng.below(16) == 0 {
      pipe.device().calls.clear()
      pipe.device().plan_next([:short(1 + rng.below(19))])
    }

    request = text[at..at + text[at..].find_or_end('\n') + 1]
    at += request.size
    pipe.write(request)
    edit far_end = pipe.device().inner
    far_end.send(far_end.receive())
    reply.clear()
    sum += pipe.read_until('\n', edit reply) * reply[0]
  }

  sum
}

pub const answers: List<Text> = [
  "yes\n", "no\n", "Ada Lovelace\n", "\n", "42\n", "notes/today.txt\n", "quit\n",
]

pub data Session { read_size: Int, keyboard: Terminal, display: Terminal }

pub fn answer_prompts() -> Session {
  var input = Stream.new(Terminal.new()).tie(Stream.new(Terminal.new(), flushing: :each_line))
  for number in 0..million {
    input.device().input.type_keys(answers[number % answers.size])
  }

  var answer = List<u8>(), sum = 0
  for _ in 0..million {
    input.device().output.write("What next? ")
    answer.clear()
    sum += input.read_until('\n', edit answer)
  }

  (keyboard, display) = untie(input)
  Session {
    read_size: sum,
    keyboard: keyboard.into_parts().device,
    display: display.into_parts().device,
  }
}

pub const pangram = "Pack my box with five dozen liquor jugs, and send it by the mail\n"

// Pushes back a line and reads it a byte at a time, as a macro expander does.
pub fn read_pushed_back<D: Device>(edit input: Stream<D>, line_count: Size) -> Int {
  var sum = 0
  for _ in 0..line_count {
    input.unread(pangram)
    for _ in 0..pangram.size { sum += input.read_byte() else panic("a byte is missing") }
  }

  sum
}

// Requests arrive 512 at a time, and each is written back before the next is read. So the rest wait
// beside the buffer. Returns how many bytes the far end receives.
pub fn answer_waiting_lines(batch_count: Size) -> Int {
  var pipe = Stream.new(Pipe.new()), request = List<u8>(), received = 0
  batch = pangram.repeat(512)
  for _ in 0..batch_count {
    pipe.device().send(batch)
    for _ in 0..512 {
      request.clear()
      _ = pipe.read_until('\n', edit request)
      pipe.write(request)
    }

    pipe.flush()
    received += pipe.device().receive().size
  }

  received
}

// The same, but a byte at a time.
pub fn answer_waiting_bytes(batch_count: Size) -> Int {
  var pipe = Stream.new(Pipe.new()), received = 0
  batch = pangram.repeat(512)
  for _ in 0..batch_count {
    pipe.device().send(batch)
    for _ in 0..batch.size {
      pipe.write_byte(pipe.read_byte() else panic("a byte is missing"))
    }

    pipe.flush()
    received += pipe.device().receive().size
  }

  received
}
