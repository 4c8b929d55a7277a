// What reading and writing mean when there's no buffer. A device's claims and a stream's are both
// written in these terms. None of this is compiled.

pub module

// Nothing is claimed about the bytes of something that's `unknown`.
pub type Kind = unknown | file | open_pipe | closed_pipe | terminal

// A device or a stream, as its user sees it.
pub spec data View {
  kind: Kind = :unknown,
  contents: List<u8> = [],  // A file's bytes, or all that's been written to a pipe or a terminal.
  input: List<u8> = [],     // The bytes that are there to be read, in order.
}

// What a file has from an offset on.
pub spec fn bytes_from(file: [u8], at: Int) -> [u8] {
  if 0 <= at <= file.size { file[at..] } else { [] }
}

// What a file has after a write. One past its end leaves a gap of zeros.
pub spec fn overwritten(file: [u8], at: Int, bytes: [u8]) -> [u8] {
  opaque

  claim if bytes.size == 0 or at < 0 {
    result == file
  } else {
    result.size == max(file.size, at + bytes.size)
  }

  claim every i in 0..result.size {
    result[i]
      == if 0 <= at <= i < at + bytes.size {
        bytes[i - at]
      } else if i < file.size {
        file[i]
      } else {
        0
      }
  }

  if bytes.size == 0 or at < 0 { return file }
  padded = file + repeated_byte(0, at + bytes.size - file.size)
  padded[..at] + bytes + padded[at + bytes.size..]
}

// Writing the rest where a write stopped is the same as writing it all.
pub proof fn writes_join(file: [u8], at: Int, first: [u8], rest: [u8]) {
  claim if at >= 0 {
    overwritten(overwritten(file, at, first), at + first.size, rest)
      == overwritten(file, at, first + rest)
  }
}

// What a file has after its size is set. Growing adds zeros.
pub spec fn resized(file: [u8], size: Size) -> [u8] {
  opaque

  claim result.size == size
  claim every i in 0..size {
    result[i] == if i < file.size { file[i] } else { 0 }
  }

  if size <= file.size { file[..size] } else { file + repeated_byte(0, size - file.size) }
}

pub spec fn View.is_channel(self) -> Bool { @kind is :open_pipe | :closed_pipe | :terminal }

pub spec fn View.is_same_as(self, before: View) -> Bool {
  before.kind is :unknown or self == before
}

// These bytes were taken from the start of the input, and nothing else changed.
pub spec fn View.has_read(self, before: View, bytes: [u8]) -> Bool {
  before.kind is :unknown
    or (@kind == before.kind and @contents == before.contents and before.input == bytes + @input)
}

// The same, and there were none only at an end of the input.
pub spec fn View.has_read_some(self, before: View, bytes: [u8]) -> Bool {
  @has_read(before, bytes) and (bytes.size > 0 or before.may_end_after(0))
}

// These bytes were put at the start of the input, and nothing else changed.
pub spec fn View.has_unread(self, before: View, bytes: [u8]) -> Bool {
  @is_same_as(View { ..before, input: bytes + before.input })
}

pub spec fn View.starts_with(self, bytes: [u8]) -> Bool {
  @kind is :unknown or bytes.is_prefix_of(@input)
}

// Whether a read may find the end of the input after so many bytes. A terminal's input can end
// anywhere, and then carry on.
pub spec fn View.may_end_after(self, count: Int) -> Bool {
  match @kind {
    :file | :closed_pipe => @input.size == count
    :open_pipe => false
    :terminal | :unknown => true
  }
}

// These bytes were written, once. A file has them at the offset, and anything else has them at the
// end of its output and keeps its input.
pub spec fn View.has_written(self, before: View, at: Int, bytes: [u8]) -> Bool {
  match before.kind {
    :unknown => true
    :file => @kind is :file and @contents == overwritten(before.contents, at, bytes)
    else => @kind == before.kind and @contents == before.contents + bytes and @input == before.input
  }
}

// A device has no position, so a file's input depends on where it's asked to read.
pub spec fn View.at(self, offset: Int) -> View {
  if @kind is :file { View { ..self, input: bytes_from(@contents, offset) } } else { self }
}
