// Transfers that are at least as large as the buffer go round it.

import random
import seekbuf { Error, Flushing, Stream }
import seekbuf/simulated { Pipe, Scripted }
import ./helpers { any_bytes, open_file, read_up_to }

const alphabet = "abcdefghijklmnopqrstuvwxyz"

test "a large read uses up the buffer, and gets the rest in one call" {
  var stream = open_file(alphabet, 4)
  expect stream.read_byte() == 'a'
  expect read_up_to(edit stream, 20) == alphabet[1..21]
  expect stream.device().calls == [:read(0, 4), :read(4, 17)]
}

test "a large write follows the unsaved bytes in one call" {
  var stream = open_file("", 4)
  stream.write("12")
  stream.write(alphabet)
  expect stream.device().calls == [:write(0, 2), :write(2, 26)]
  expect stream.device().inner.bytes == "12{alphabet}" and stream.unsaved_size() == 0
}

test "the capacity is the smallest size that goes directly" {
  var stream = open_file(alphabet, 4)
  stream.write("123")
  expect stream.device().calls.is_empty()
  stream.write("4567")
  expect read_up_to(edit stream, 4) == "hijk"
  expect read_up_to(edit stream, 3) == "lmn"
  expect stream.device().calls == [:write(0, 3), :write(3, 4), :read(7, 4), :read(11, 4)]
}

test "a large read sees unsaved bytes that lie ahead of it" {
  var stream = open_file("ab", 4)
  stream.seek(5)
  stream.write("X")
  stream.seek(0)
  expect read_up_to(edit stream, 9) == "ab\0\0\0X"
}

test "a large write leaves no stale bytes in the buffer" {
  var stream = open_file(alphabet, 4)
  expect stream.read_byte() == 'a'
  stream.write("123456")
  stream.seek(0)
  expect read_up_to(edit stream, 3) == "a12"
}

test "a large write that fails partway can be finished" {
  var stream = open_file("", 4)
  stream.device().plan_next([:short(5), :short(2), :fault(:no_space)])
  expect stream.write(alphabet) fails Error { fault: :no_space, transferred: 7 }
  stream.write(alphabet[7..])
  expect stream.device().inner.bytes == alphabet
}

test "a capacity of 1 leaves nothing unsaved and reads nothing ahead" {
  var stream = open_file("abc", 1)
  stream.write_byte('X')
  expect stream.read_byte() == 'b'
  expect stream.device().calls == [:write(0, 1), :read(1, 1)]
}

// The proofs go by the window's own record of its direct transfers. These ask the device.

test "a file is handed all of a large transfer, whatever the buffer holds" (seed: u64) {
  var rng = random.new(seed)
  capacity = each(1, 2, 5, 300, 8192)
  size = capacity + rng.below(2 * capacity)
  var stream = open_file(any_bytes(edit rng, 8 * capacity), capacity, each(Flushing.all))
  _ = stream.read_byte()
  stream.write(any_bytes(edit rng, rng.below(capacity)))

  written_at = stream.position()
  stream.write(any_bytes(edit rng, size))
  expect stream.device().calls.last() == :write(written_at, size)

  stream.write(any_bytes(edit rng, rng.below(capacity)))
  read_at = stream.position()
  expect read_up_to(edit stream, size).size == size
  expect stream.device().calls.last() == :read(read_at, size)
}

test "so is a pipe, even by a read that goes past blocked output" (seed: u64) {
  var rng = random.new(seed), pipe = Pipe.new()
  capacity = each(2, 5, 300, 8192)
  size = capacity + rng.below(2 * capacity)
  input = any_bytes(edit rng, size)
  pipe.send(input)
  var stream = Stream.new(Scripted.new(pipe), capacity, each(Flushing.all))
  stream.write(any_bytes(edit rng, size))
  expect stream.device().calls == [:write(0, size)]

  stream.write("x")
  stream.device().plan_next([each(:normal, :fault(:would_block))])
  expect read_up_to(edit stream, size) == input
  expect stream.device().calls.last() == :read(size + 1, size)
}
