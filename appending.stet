// Appending to a file that others may be adding to. Their bytes can come between any two device
// calls, so each write is kept to one call, unless the device stops short.

part of seekbuf

// If this fails, exactly the first `transferred` bytes were taken, and at least one wasn't.
fn Stream.append(edit self, bytes: [u8]) fails Error {
  proved require @is_appending
  claim @position() == (old self).position()
  claim if succeeds { @has_appended(old self, bytes) }
  claim if succeeds and (old self).saves_each_line() { @has_saved_lines(bytes) }
  claim if fails Error(error) {
    error.transferred < bytes.size and @has_appended(old self, bytes[..error.transferred])
  }

  claim if succeeds and bytes.size >= @capacity() { @has_gone_directly(old self, bytes.size) }

  capacity = @window.capacity()
  if bytes.size >= capacity or @backlog.size() + bytes.size > capacity { @flush() }
  var done: Size = 0
  while bytes.size - done >= capacity {
    invariant done <= bytes.size and @has_appended(old self, bytes[..done])
    invariant if done == 0 {
      @window.direct_sizes == old @window.direct_sizes
    } else {
      @has_gone_directly(old self, bytes.size) and @backlog.is_empty()
    }

    done += @window.append_directly(edit @device, bytes[done..]) catch fault {
      fail Error { fault, transferred: done }
    }
  }

  if @flushes_by_line() and bytes[done..].find_last('\n') is some(at) {
    end = done + at + 1
    @backlog.push_back(bytes[done..end])
    @save_backlog() catch fault {
      // What didn't reach the device isn't taken, or a flush could save it without its line break.
      left = min(@backlog.size(), end - done)
      @backlog.drop_last(left)
      fail Error { fault, transferred: end - left }
    }

    done = end
  }

  @backlog.push_back(bytes[done..])
}

// The backlog shrinks after every call, so after a failure it holds what the device hasn't taken.
fn Stream.save_backlog(edit self) fails Fault {
  proved require @is_appending
  claim @view().is_same_as((old self).view())
  claim succeeds == @backlog.is_empty() and @backlog.size() <= old @backlog.size()

  while not @backlog.is_empty() {
    decreases @backlog.size()

    @backlog.advance(device_calls.append_some(edit @device, @backlog.waiting()))
  }
}
