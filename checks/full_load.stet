// Runs each benchmark job at full size, and compares its answer with one that's worked out on plain
// lists, with no stream. test/full_load.sh runs this.

import random { Rng }
import seekbuf { Parts, Stream }
import seekbuf/simulated { File, Pipe, Scripted }
import ./checking { check }
import /bench/jobs { Inputs, million, record_count, record_size }

fn check_answer(job: Str, is_right: Bool) {
  check(job, "the answer is wrong", is_right)
  Console.print("{job} is right")
}

fn plain_split_words(text: [u8]) -> Int {
  var sum = 0
  for word in text.words() { sum += 1 + word.sum(byte => Int(byte)) }
  sum
}

// Adds up each line's size times its first byte.
fn plain_line_sum(text: [u8], max_lines: Size) -> Int {
  var sum = 0, start = 0, lines = 0
  for at, byte in text {
    if byte == '\n' and lines < max_lines {
      sum += (at + 1 - start) * text[start]
      (start, lines) = (at + 1, lines + 1)
    }
  }

  sum
}

fn plain_chunks(text: [u8], job_rng: Rng) -> List<u8> {
  var output = List<u8>(), rng = copy job_rng
  for number in 0..million {
    size = 50 + rng.below(451)
    output.put_le32(u32(size))
    output.extend(text[number..number + size])
  }

  output
}

fn check_text_jobs(edit inputs: Inputs) {
  text = copy inputs.text.device().bytes
  check_answer("copy_bytes", jobs.copy_bytes(edit inputs.text) == text)
  inputs.text.seek(0)
  check_answer("split_words", jobs.split_words(edit inputs.text) == plain_split_words(text))
  inputs.text.seek(0)
  check_answer("read_lines", jobs.read_lines(edit inputs.text) == plain_line_sum(text, text.size))
  inputs.text.seek(0)
  check_answer("copy_blocks", jobs.copy_blocks(edit inputs.text) == text)
  check_answer("write_pieces", jobs.write_pieces(text, inputs.piece_sizes, :when_full) == text)
  check_answer(
    "write_pieces_by_line",
    jobs.write_pieces(text, inputs.piece_sizes, :each_line) == text,
  )
  check_answer("append_pieces", jobs.append_pieces(text, inputs.piece_sizes, :when_full) == text)
  check_answer(
    "append_pieces_by_line",
    jobs.append_pieces(text, inputs.piece_sizes, :each_line) == text,
  )
  chunks = plain_chunks(text, inputs.rng)
  check_answer("write_chunks", jobs.write_chunks(text, edit inputs.rng) == chunks)
  check_answer(
    "exchange_lines",
    jobs.exchange_lines(text, edit inputs.rng) == plain_line_sum(text, million),
  )
}

fn plain_patch(edit records: [u8], number: Int) {
  at = number * record_size + 8
  records.store_le64(at, records.load_le64(at) +% 1)
}

fn check_record_jobs(edit inputs: Inputs) {
  var plain = copy inputs.records.device().bytes, plain_rng = copy inputs.rng
  jobs.patch_in_order(edit inputs.records)
  for number in 0..record_count { plain_patch(edit plain, number) }
  check_answer("patch_in_order", inputs.records.device().bytes == plain)

  jobs.patch_scattered(edit inputs.records, edit inputs.rng)
  for _ in 0..million { plain_patch(edit plain, plain_rng.below(record_count)) }
  check_answer("patch_scattered", inputs.records.device().bytes == plain)

  var sum: u64 = 0
  for number in reverse 0..record_count {
    sum = sum *% 31 +% plain.load_le64(number * record_size + 8)
  }

  check_answer("read_backward", jobs.read_backward(edit inputs.records) == Int.wrap(sum))
}

fn check_prompts() {
  var typed = List<u8>()
  for number in 0..million { typed.extend(jobs.answers[number % jobs.answers.size]) }
  session = jobs.answer_prompts()
  has_read_all = session.read_size == typed.size and session.keyboard.screen == typed
  check_answer(
    "answer_prompts",
    has_read_all and session.display.screen == "What next? ".repeat(million).bytes,
  )
}

fn check_held_input_jobs() {
  var empty = Stream.new(Scripted.new(File.new()))
  sum = jobs.read_pushed_back(edit empty, 524_288)
  check_answer(
    "read_pushed_back",
    sum == 3_066_036_224 and empty.position() == 0 and empty.device().calls.is_empty(),
  )
  check_answer("answer_waiting_lines", jobs.answer_waiting_lines(8192) == 272_629_760)
  check_answer("answer_waiting_bytes", jobs.answer_waiting_bytes(1024) == 34_078_720)
}

// Ends a stream that has peeked at all of a pipe, and reads it all from the next one.
fn check_handing_on(bytes: [u8]) {
  var pipe = Pipe.new(), seen = List.filled(bytes.size + 1, u8(0))
  pipe.send(bytes)
  pipe.close()
  var first = Stream.new(pipe)
  _ = first.peek(edit seen)
  Parts { device, input, has_end } = first.into_parts()
  var second = Stream.new(device)
  second.unread(input)
  seen.fill(0)
  count = second.read(edit seen)
  check_answer("handing_on", has_end and seen[..count] == bytes)
}

// Appends in one write, peeks at all of it, cuts it in half and grows it again.
fn check_cutting(bytes: [u8]) {
  var log = Stream.new(File.new(), mode: :append), seen = List.filled(bytes.size, u8(0))
  half = bytes.size / 2
  log.write(bytes)
  _ = log.peek(edit seen)
  log.set_size(half)
  log.set_size(bytes.size)
  seen.fill(1)
  _ = log.read(edit seen)
  check_answer("cutting", seen[..half] == bytes[..half] and seen[half..].all(byte => byte == 0))
}

// Copies a pipe to a file. Both buffers start as large as the input, and change with every piece.
fn check_changing_buffers(bytes: [u8]) {
  var pipe = Pipe.new(), rng = random.new(1), piece = List.filled(1 << 20, u8(0))
  pipe.send(bytes)
  pipe.close()
  var input = Stream.new(pipe, bytes.size), output = Stream.new(File.new(), bytes.size)
  while input.read_byte() is some(byte) {
    output.write_byte(byte)
    input.set_capacity(1 << rng.below(27))
    output.set_capacity(1 << rng.below(27))
    count = input.read(edit piece)
    output.write(piece[..count])
  }

  output.flush()
  check_answer("changing_buffers", output.device().bytes == bytes)
}

fn main() {
  var inputs = Inputs.new()
  check_text_jobs(edit inputs)
  check_record_jobs(edit inputs)
  check_prompts()
  check_held_input_jobs()
  check_handing_on(inputs.records.device().bytes)
  check_cutting(inputs.records.device().bytes)
  check_changing_buffers(inputs.records.device().bytes)
}
