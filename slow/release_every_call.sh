#!/bin/sh
# A release only proves the claims that its program needs. So this one makes every call on a real
# file, alone and inside each wrapper, and has a claim that rests on the package's. Run it from the
# project's top.
set -eu
. test/real_file.sh

expect_released "$required$optional" '' 'name?abcabcabc' <<'END'
import local/seekbuf/simulated { Scripted }

fn make_every_call<D: Device>(edit stream: Stream<D>) {
  var bytes = List.filled(2, u8(0))
  stream.seek_from_end()
  stream.write("ab")
  stream.write_byte('c')
  stream.seek_by(-3)
  look_around(edit stream, edit bytes)
  stream.seek(0)
  stream.discard_unsaved()
}

fn look_around<D: Device>(edit stream: Stream<D>, edit bytes: List<u8>) {
  claim if succeeds { stream.position() >= (old stream).position() and stream.unsaved_size() == 0 }

  stream.unread("x")
  stream.unread_byte('y')
  stream.seek_by(2)
  _ = stream.peek_byte()
  _ = stream.peek(edit bytes)
  _ = stream.read_byte()
  _ = stream.read(edit bytes)
  _ = stream.read_some(edit bytes)
  _ = stream.read_until('\n', edit bytes)
  stream.set_size(stream.size())
  stream.set_capacity(4)
}

fn main() {
  var plain = Stream.new(open_disk()), scripted = Stream.new(Scripted.new(open_disk()))
  var tied = Stream.new(open_disk()).tie(Stream.new(open_disk()))
  tied.device().output.write("name?")
  _ = tied.read_byte()
  make_every_call(edit tied)
  make_every_call(edit scripted)
  make_every_call(edit plain)
}
END

# The input has a view here, so its claims take far more proving than a real file's.
expect_released "$required" '' 'name?' <<'END'
import local/seekbuf/simulated { Terminal }

fn main() {
  var input = Stream.new(Terminal.new()).tie(Stream.new(open_disk()))
  input.device().input.type_keys("y\n")
  input.device().output.write("name?")
  _ = input.read_byte()
}
END
