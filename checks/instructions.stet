// Runs the job that it's given. test/instructions.sh counts the instructions that this takes.

import seekbuf { Stream }
import seekbuf/simulated { File }
import /bench/jobs

fn main() {
  answer = match Env.args() {
    ["read_pushed_back"] => {
      var empty = Stream.new(File.new())
      jobs.read_pushed_back(edit empty, 16_384)
    }
    ["answer_waiting_lines"] => jobs.answer_waiting_lines(256)
    ["answer_waiting_bytes"] => jobs.answer_waiting_bytes(32)
    else => panic("there's no such job")
  }

  Console.print("{answer}")
}
