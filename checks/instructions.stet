// Runs the job that it's given. test/instructions.sh counts the instructions that this takes.
//
//     instructions JOB
//     instructions HOLDING READER

import seekbuf { Stream }
import seekbuf/simulated { File, Pipe }
import ./checking { check }
import /bench/jobs { pangram }

// Each way that input comes to be held.
type Holding = pushed_back | peeked | write_came | output_blocked | buffer_changed

// Each call that takes input or looks at it.
type Reader = read_byte | read | read_some | read_until | peek_byte | peek

// Makes `text` the stream's next input, and has it held.
fn hold(edit stream: Stream<Pipe>, holding: Holding, edit text: [u8]) {
  if holding is :pushed_back { return stream.unread(text) }
  stream.device().send(text)
  if holding is :output_blocked { stream.write("x") }
  if holding is :peeked { _ = stream.peek(edit text) } else { _ = stream.peek_byte() }
  if holding is :write_came { stream.write("x") }
  if holding is :buffer_changed { stream.set_capacity(stream.capacity()) }
  stream.discard_unsaved()
}

// Takes the next few bytes, and returns the first.
fn take_some(edit stream: Stream<Pipe>, reader: Reader, edit few: List<u8>) -> u8? {
  match reader {
    :read_byte => return stream.read_byte()
    :read => _ = stream.read(edit few)
    :read_some => _ = stream.read_some(edit few)
    :read_until => {
      few.clear()
      _ = stream.read_until('\n', edit few)
    }
    :peek_byte => {
      _ = stream.peek_byte()
      return stream.read_byte()
    }
    :peek => {
      _ = stream.peek(edit few)
      _ = stream.read(edit few)
    }
  }

  few.first()
}

fn read_held(holding: Holding, reader: Reader) {
  var text = pangram.bytes.repeat(100), few = List.filled(5, u8(0))
  var stream = Stream.new(Pipe.new(0), if holding is :peeked { 1024 } else { 8192 })
  for _ in 0..100 {
    hold(edit stream, holding, edit text)
    start = stream.position()
    while stream.position() < start + text.size {
      expected = text[stream.position() - start]
      check(reader.name, "a byte is wrong", take_some(edit stream, reader, edit few) == expected)
    }
  }
}

fn main() {
  match Env.args() {
    ["read_pushed_back"] => {
      var empty = Stream.new(File.new())
      Console.print("{jobs.read_pushed_back(edit empty, 16_384)}")
    }
    ["answer_waiting_lines"] => Console.print("{jobs.answer_waiting_lines(256)}")
    ["answer_waiting_bytes"] => Console.print("{jobs.answer_waiting_bytes(32)}")
    [holding, reader] => read_held(
      Holding.all.first_where(it => holding == it.name) else panic("there's no such holding"),
      Reader.all.first_where(it => reader == it.name) else panic("there's no such reader"),
    )
    else => panic("there's no such job")
  }
}
