// What a stream needs of the file, pipe or terminal beneath it.

part of seekbuf

// A position in a file, counted in bytes from its start.
pub type Offset = Int where it >= 0

// Why an operation couldn't be done.
pub table Fault | message: Str {
  would_block   | "the device isn't ready"
  interrupted   | "the call was interrupted"
  no_space      | "the device is full"
  closed        | "the other end is closed"
  io_error      | "the device failed"
  stalled       | "the device took no bytes"
  not_seekable  | "the device can't seek"
  out_of_range  | "the position is out of range"
  unsupported   | "the device can't do that"
}

Fault is Shown {
  fn text(self) -> Text { @message }
}

// Each transfer names its offset, as with pread and pwrite, so a device has no position of its own
// to keep in step. One that can't seek ignores the offset. A call that fails transfers nothing.
pub trait Device: Owned {
  // What the device holds. One that leaves this out has nothing to prove, and nothing is claimed
  // about its streams' bytes.
  spec view(self) -> View { View {} }

  // The answer must never change.
  is_seekable(self) -> Bool
    claim @view().kind is :unknown or result == (@view().kind is :file)

  // Fills the start of `into`, which isn't empty, and returns how many bytes it filled. It may stop
  // short, but returns 0 only at the end of the input.
  read(edit self, at: Offset, edit into: [u8]) -> Size fails Fault
    claim if fails { @view().is_same_as((old self).view()) }
    claim if succeeds and (old self).view().kind is not :unknown {
      result <= into.size
        and @view().at(at + result).has_read((old self).view().at(at), into[..result])
    }
    claim if succeeds and result == 0 < into.size { (old self).view().at(at).may_end_after(0) }

  // Stores the start of `bytes`, which isn't empty, and returns how many it stored. It may stop
  // short. Writing past the end of a file leaves a gap that reads as zeros.
  write(edit self, at: Offset, bytes: [u8]) -> Size fails Fault
    claim if fails { @view().is_same_as((old self).view()) }
    claim if succeeds and (old self).view().kind is not :unknown and bytes.size > 0 {
      result <= bytes.size and @view().has_written((old self).view(), at, bytes[..result])
    }

  // The size of a file. A stream only asks this of a device that can seek.
  size(edit self) -> Size fails Fault
    claim @view().is_same_as((old self).view())
    claim if succeeds and (old self).view().kind is :file { result == @view().contents.size }

  // Only a file is asked to do the rest, and it may leave them out. A type that leaves one out
  // can't have a method of the same name, so these avoid the names that it's likely to use.

  // Like `write`, but it finds the end of the file and stores the bytes there in one step, so that
  // no other writer can get in between.
  write_at_end(edit self, bytes: [u8]) -> Size fails Fault {
    claim if fails { @view().is_same_as((old self).view()) }
    claim if succeeds and (old self).view().kind is :file and bytes.size > 0 {
      result <= bytes.size
        and @view().kind is :file
        and @view().contents == (old self).view().contents + bytes[..result]
    }

    fail :unsupported
  }

  // Cuts the file, or adds zeros to it. If it fails, the file is unchanged.
  set_file_size(edit self, size: Size) fails Fault {
    claim if fails { @view().is_same_as((old self).view()) }
    claim if succeeds and (old self).view().kind is :file {
      @view().kind is :file and @view().contents == resized((old self).view().contents, size)
    }

    fail :unsupported
  }
}
