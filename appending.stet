// Appending to a file that others may be adding to. Their bytes can come between any two device
// calls, so each write is kept to one call, unless the device stops short.

part of seekbuf

// If this fails, exactly the first `transferred` bytes were taken, and at least one wasn't.
fn Stream.append(edit self, bytes: [u8]) fails Error {
  capacity = @window.capacity()
  if bytes.size >= capacity or @backlog.size() + bytes.size > capacity { @flush() }
  var done: Size = 0
  while bytes.size - done >= capacity {
    done += @window.append_directly(edit @device, bytes[done..]) catch fault {
      fail Error { fault, transferred: done }
    }
  }

  if @flushes_by_line() and bytes[done..].find_last('\n') is some(at) {
    @append_and_save(bytes[done..=done + at]) catch error {
      fail Error { fault: error.fault, transferred: done + error.transferred }
    }

    done += at + 1
  }

  @backlog.push_back(bytes[done..])
}

// Saves these bytes along with the backlog. If that fails, only those that reached the device are
// taken. Any that were left to wait could be saved apart from the rest of their line.
fn Stream.append_and_save(edit self, bytes: [u8]) fails Error {
  @backlog.push_back(bytes)
  @save_backlog() catch fault {
    left = min(@backlog.size(), bytes.size)
    @backlog.drop_last(left)
    fail Error { fault, transferred: bytes.size - left }
  }
}

// The backlog shrinks after every call, so after a failure it holds what the device hasn't taken.
fn Stream.save_backlog(edit self) fails Fault {
  while not @backlog.is_empty() {
    decreases @backlog.size()

    @backlog.advance(append_some(edit @device, @backlog.waiting()))
  }
}
