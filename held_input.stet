// Input that waits beside the buffer, and is read before anything in it. It's what was pushed back,
// what a peek took past the buffer's end, and what a pipe or a terminal had read ahead when the
// buffer was needed for output or was replaced.

import ./byte_queue { ByteQueue }

pub type HeldInput {
  queue: ByteQueue,

  // The queue usually keeps its memory for the next time. But memory that it took over from a
  // replaced buffer may be far more than the stream will need again, so reading the last byte frees
  // it. This describes the memory and not the bytes, so it lasts exactly as long as the queue does.
  has_inherited_memory: Bool = false,
}

pub fn HeldInput.new() -> HeldInput { HeldInput { queue: ByteQueue.new() } }

pub fn HeldInput.size(self) -> Size { @queue.size() }

pub fn HeldInput.is_empty(self) -> Bool { @queue.is_empty() }

pub fn HeldInput.waiting(self) -> [u8] { @queue.waiting() }

// The pushes are inline so that a caller's guards can rest on the queue's own claims.
pub inline fn HeldInput.push_front(edit self, bytes: [u8]) { @queue.push_front(bytes) }

pub inline fn HeldInput.push_back(edit self, bytes: [u8]) { @queue.push_back(bytes) }

// Forgets the bytes, and keeps the memory.
pub fn HeldInput.clear(edit self) { @queue.clear() }

// Moves past bytes that have been read. Every read of held input comes here, but package.counts has
// that as rare, so the compiler wouldn't inline it unasked.
pub inline fn HeldInput.advance(edit self, count: Size) {
  require count <= @size()
  claim @waiting() == (old self).waiting()[count..]
  claim @size() == old @size() - count

  @queue.advance(count)
  if @is_empty() and @has_inherited_memory { self = HeldInput.new() }
}

// Adds the input of a buffer that's being replaced, and moves to memory of just the right size,
// since the queue may have grown as large as that buffer. But what an earlier change moved is only
// moved again if that gives most of its memory back.
pub fn HeldInput.inherit(edit self, bytes: [u8]) {
  claim @waiting() == (old self).waiting() + bytes

  is_settled = @has_inherited_memory and bytes.is_empty() and not @queue.is_mostly_spent()
  if not is_settled { @queue = ByteQueue.of(@waiting() + bytes) }
  @has_inherited_memory = not @is_empty()
}
