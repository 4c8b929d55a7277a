// Compares the simulated pipe and terminal with plain ones that move a byte at a time.

import random
import seekbuf/simulated { Pipe, Terminal, end_key }
import ./helpers { any_bytes, read_once }

fn dequeue(edit queue: Deque<u8>, size: Size) -> List<u8> {
  var bytes = List<u8>()
  while bytes.size < size { bytes.push(queue.pop_front() else break) }
  bytes
}

type PlainTerminal {
  screen: List<u8> = [],
  unfinished_line: List<u8> = [],
  finished_lines: Deque<List<u8>> = Deque(),
  echoed: Deque<u8> = Deque(),
}

fn PlainTerminal.type_keys(edit self, keys: [u8]) {
  for key in keys {
    if key != end_key { @unfinished_line.push(key) }
    if key == end_key or key == '\n' { @finished_lines.push_back(@unfinished_line.take()) }
  }
}

// Returns none if it would block.
fn PlainTerminal.read(edit self, size: Size) -> List<u8>? {
  if @echoed.is_empty() {
    line = try @finished_lines.pop_front()
    @screen.extend(line)
    @echoed = Deque.of(line)
  }

  dequeue(edit @echoed, size)
}

test "a terminal gives and echoes what a plain one does" (seed: u64) {
  var rng = random.new(seed), terminal = Terminal.new(), plain = PlainTerminal {}
  for _ in 0..300 {
    if rng.chance(0.25) {
      keys = any_bytes(edit rng, rng.below(12)).replace("e", [end_key])
      terminal.type_keys(keys)
      plain.type_keys(keys)
    } else {
      size = 1 + rng.below(5)
      match plain.read(size) {
        some(bytes) => expect read_once(edit terminal, 0, size) == bytes
        none => expect read_once(edit terminal, 0, size) fails :would_block
      }
    }

    expect terminal.screen == plain.screen
  }
}

test "a pipe gives what a plain queue does" (seed: u64) {
  var rng = random.new(seed), pipe = Pipe.new(), plain = Deque<u8>()
  for _ in 0..300 {
    size = rng.below(20)
    if size == 0 or rng.chance(0.5) {
      bytes = rng.bytes(size)
      pipe.send(bytes)
      for byte in bytes { plain.push_back(byte) }
    } else if plain.is_empty() {
      expect read_once(edit pipe, 0, size) fails :would_block
    } else {
      expect read_once(edit pipe, 0, size) == dequeue(edit plain, size)
    }
  }
}
