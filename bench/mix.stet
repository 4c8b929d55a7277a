// Times a mix of a runtime library's everyday work, with the default buffer.
//
//     mix [ROUNDS [JOB…]]
//     mix for_counts
//
// Each job's answer goes to standard output, so that two builds can be compared, and its best time
// goes to standard error. `for_counts` runs the jobs that package.counts is taken from, once each.

import io
import seekbuf { Stream }
import seekbuf/simulated { File }
import ./jobs { Inputs }

type Job =
  | copy_bytes
  | split_words
  | read_lines
  | write_pieces
  | write_pieces_by_line
  | copy_blocks
  | patch_in_order
  | patch_scattered
  | read_backward
  | write_chunks
  | exchange_lines
  | answer_prompts
  | append_pieces
  | append_pieces_by_line
  | read_pushed_back
  | answer_waiting_lines
  | answer_waiting_bytes

// These stay out of package.counts. They miss the fast paths on nearly every call, so the compiler
// would favor the slow ones, and ordinary reads would take up to a third more instructions.
fn Job.reads_held_input(self) -> Bool {
  self is :read_pushed_back | :answer_waiting_lines | :answer_waiting_bytes
}

// Samples the bytes, since summing them all would take longer than some of the jobs.
fn digest(bytes: [u8]) -> Int {
  var sum = bytes.size
  for at in 0..bytes.size by 4099 { sum = sum *% 31 +% Int(bytes[at]) }
  sum
}

fn run(job: Job, edit inputs: Inputs) -> Int {
  edit text = inputs.text
  edit records = inputs.records
  text.seek(0)
  records.seek(0)
  match job {
    :copy_bytes => digest(jobs.copy_bytes(edit text))
    :split_words => jobs.split_words(edit text)
    :read_lines => jobs.read_lines(edit text)
    :write_pieces => digest(jobs.write_pieces(text.device().bytes, inputs.piece_sizes, :when_full))
    :write_pieces_by_line =>
      digest(jobs.write_pieces(text.device().bytes, inputs.piece_sizes, :each_line))
    :copy_blocks => digest(jobs.copy_blocks(edit text))
    :patch_in_order => {
      jobs.patch_in_order(edit records)
      digest(records.device().bytes)
    }
    :patch_scattered => {
      jobs.patch_scattered(edit records, edit inputs.rng)
      digest(records.device().bytes)
    }
    :read_backward => jobs.read_backward(edit records)
    :write_chunks => digest(jobs.write_chunks(text.device().bytes, edit inputs.rng))
    :exchange_lines => jobs.exchange_lines(text.device().bytes, edit inputs.rng)
    :answer_prompts => {
      session = jobs.answer_prompts()
      session.read_size +% digest(session.keyboard.screen) +% digest(session.display.screen)
    }
    :append_pieces =>
      digest(jobs.append_pieces(text.device().bytes, inputs.piece_sizes, :when_full))
    :append_pieces_by_line =>
      digest(jobs.append_pieces(text.device().bytes, inputs.piece_sizes, :each_line))
    :read_pushed_back => {
      var empty = Stream.new(File.new())
      jobs.read_pushed_back(edit empty, 524_288)
    }
    :answer_waiting_lines => jobs.answer_waiting_lines(8192)
    :answer_waiting_bytes => jobs.answer_waiting_bytes(1024)
  }
}

fn print_time(name: Str, time: Duration) {
  io.print_error("{name.pad_end(24)}{time.ms().text().pad_start(6)} ms")
}

fn main() {
  args = Env.args()
  is_for_counts = args is ["for_counts"]
  rounds = if is_for_counts { 1 } else { args.first()?.to_int() else 3 }
  var inputs = Inputs.new(), total = 0s
  for job in Job.all {
    if args.size > 1 and not args.any(arg => arg == job.name) { continue }
    if is_for_counts and job.reads_held_input() { continue }
    var best = 1h
    for _ in 0..rounds {
      start = Clock.monotonic()
      answer = run(job, edit inputs)
      best = min(best, Clock.monotonic() - start)
      Console.print("{job.name} {answer}")
    }

    print_time(job.name, best)
    total += best
  }

  print_time("total", total)
}
