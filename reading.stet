// Reading from a stream.

part of seekbuf

// Returns the next byte, or none at the end of the input.
pub inline fn Stream.read_byte(edit self) -> u8? fails Error {
  spec before = (old self).view()
  claim if fails {
    @view().is_same_as(before) and @position() == (old self).position()
  }

  claim if succeeds {
    match result {
      some(byte) => @view().has_read(before, [byte]) and @position() == (old self).position() + 1
      none => @view().is_same_as(before)
        and before.may_end_after(0)
        and @position() == (old self).position()
    }
  }

  claim if 0 < (old self).buffered_size() { succeeds and identical(@device, old @device) }

  @window.try_read_byte() else @read_byte_slowly()
}

fn Stream.read_byte_slowly(edit self) -> u8? fails Error {
  var one = [u8(0); 1]
  if @read(edit one) == 0 { none } else { one[0] }
}

// Fills `into`, and returns how many bytes it filled, which is fewer only at the end of the input.
// If it fails, the first `transferred` bytes of `into` have been read.
pub inline fn Stream.read(edit self, edit into: [u8]) -> Size fails Error {
  spec buffered = (old self).buffered_size()
  spec before = (old self).view()
  claim if succeeds { @view().has_read(before, into[..result]) }
  claim if succeeds { result == into.size or before.may_end_after(result) }
  claim if fails Error(error) { @view().has_read(before, into[..error.transferred]) }
  claim if succeeds { @position() == (old self).position() + result }
  claim if fails Error(error) { @position() == (old self).position() + error.transferred }
  claim if into.size <= (old self).buffered_size() { succeeds and identical(@device, old @device) }
  claim if succeeds and result > buffered and into.size - buffered >= @capacity() {
    @has_gone_directly(old self, into.size - buffered)
  }

  if into.is_empty() or @window.try_read(edit into) { return into.size }
  @report(@read_fully(edit into))
}

// Like `read`, but returns as soon as it has any bytes, and so reads from the device at most once.
pub fn Stream.read_some(edit self, edit into: [u8]) -> Size fails Error {
  spec before = (old self).view()
  claim if succeeds { @view().has_read(before, into[..result]) } else { @view().is_same_as(before) }
  claim if succeeds and result == 0 < into.size { before.may_end_after(0) }
  claim @position() == (old self).position() + if succeeds { result } else { 0 }
  claim if into.size <= (old self).buffered_size() { succeeds and identical(@device, old @device) }
  claim if into.size >= @capacity() { @has_buffer_of(old self) }
  claim if succeeds and (old self).buffered_size() == 0 < result and into.size >= @capacity() {
    @has_gone_directly(old self, into.size)
  }

  if into.is_empty() or @window.try_read(edit into) { return into.size }
  @report(@read_piece(edit into)) catch fault { fail Error { fault } }
}

// Appends bytes to `into`, up to and including the delimiter, and returns how many. It stops
// without one at the end of the input, or after `max_bytes`. If it fails, what it had read stays in
// `into`, so calling it again with the same list finishes the job. The count and `max_bytes` are
// for one call, so such a retry may return 0 with a last line in the list.
pub fn Stream.read_until(
  edit self,
  delimiter: u8,
  edit into: List<u8>,
  max_bytes: Size = 1 << 56,
) -> Size fails Error {
  spec before = (old self).view()
  spec kept = old into.size
  claim (old into).is_prefix_of(into) and @view().has_read(before, into[kept..])
  claim @position() == (old self).position() + into.size - kept
  claim every i in kept..into.size - 1 { into[i] != delimiter }
  claim if succeeds { result == into.size - kept <= max_bytes }
  claim if succeeds {
    (result > 0 and into.last() == delimiter) or result == max_bytes or before.may_end_after(result)
  }

  claim if fails Error(error) {
    error.transferred == into.size - kept and not into[kept..].has(delimiter)
  }

  @window.try_read_until(delimiter, edit into, max_bytes)
    else @read_until_slowly(delimiter, edit into, max_bytes)
}

fn Stream.read_until_slowly(edit self, delimiter: u8, edit into: List<u8>, max_bytes: Size) -> Size
    fails Error {
  var done: Size = 0
  while done < max_bytes {
    // The proof of `read_until` needs a long search without these, and importers repeat it.
    invariant into.size == old into.size + done and (old into).is_prefix_of(into)
    invariant @view().has_read((old self).view(), into[old into.size..])
    invariant @position() == (old self).position() + done
    invariant every i in old into.size..into.size { into[i] != delimiter }

    ready = @ready().first_items(max_bytes - done)
    if ready.is_empty() {
      var one = [u8(0); 1]
      count = {
        @load_if_going_back(1)
        @read_piece(edit one)
      } catch fault {
        fail Error { fault, transferred: done }
      }

      if count == 0 { return @report(done) }
      into.push(one[0])
      done += 1
    } else {
      count = min(ready.find_or_end(delimiter) + 1, ready.size)
      into.extend(ready[..count])
      @use_up(count)
      done += count
    }

    if into.last() == delimiter { break }
  }

  done
}

// Passes on the count that a read is about to return. A count of 0 uses up the end of the input.
fn Stream.report(edit self, count: Size) -> Size {
  if count == 0 { @has_pending_end = false }
  count
}

// Reads piece after piece, until `into` is full or the input ends.
fn Stream.read_fully(edit self, edit into: [u8]) -> Size fails Error {
  spec buffered = (old self).buffered_size()
  spec before = (old self).view()
  claim if succeeds { @view().has_read(before, into[..result]) }
  claim if succeeds { result == into.size or before.may_end_after(result) }
  claim if fails Error(error) { @view().has_read(before, into[..error.transferred]) }
  claim if fails Error(error) { error.transferred < into.size }
  claim if succeeds { result <= into.size }
  claim if succeeds { @position() == (old self).position() + result }
  claim if fails Error(error) { @position() == (old self).position() + error.transferred }
  claim if into.size <= (old self).buffered_size() { succeeds and identical(@device, old @device) }
  claim if succeeds and result > buffered and into.size - buffered >= @capacity() {
    @has_gone_directly(old self, into.size - buffered)
  }

  var done = 0
  while done < into.size {
    invariant if done <= buffered {
      @buffered_size() == buffered - done
        and identical(@device, old @device)
        and @window.direct_sizes == old @window.direct_sizes
    } else if into.size - buffered >= @capacity() {
      @has_gone_directly(old self, into.size - buffered)
    }

    count = {
      @load_if_going_back(into.size - done)
      @read_piece(edit into[done..])
    } catch fault {
      fail Error { fault, transferred: done }
    }

    if count == 0 { return done }
    done += count
  }

  into.size
}

// Fills the start of `into`, from what's ready or else by one read from the device. Returns 0 only
// at the end of the input.
fn Stream.read_piece(edit self, edit into: [u8]) -> Size fails Fault {
  require not into.is_empty()
  spec before = (old self).view()
  claim if succeeds { @view().has_read_some(before, into[..result]) }
  claim if fails { @view().is_same_as(before) }
  claim @position() == (old self).position() + if succeeds { result } else { 0 }
  claim if succeeds { result <= into.size }
  claim if (old self).buffered_size() > 0 {
    succeeds
      and result > 0
      and identical(@device, old @device)
      and @buffered_size() == (old self).buffered_size() - result
      and @window.direct_sizes == old @window.direct_sizes
  }

  claim if into.size >= @capacity() { @has_buffer_of(old self) }
  claim if succeeds and (old self).buffered_size() == 0 < result and into.size >= @capacity() {
    @has_gone_directly(old self, into.size)
  }

  claim (old @window.direct_sizes).is_prefix_of(@window.direct_sizes)

  if not @ready().is_empty() { return @copy_ready(edit into) }
  if @device.is_seekable() {
    if @is_appending { @save_backlog() }
    return @fetch_from_device(edit into)
  }

  if @has_pending_end { return 0 }
  count = @fetch_after_output(edit into)
  @has_pending_end = count == 0
  count
}

fn Stream.copy_ready(edit self, edit into: [u8]) -> Size {
  claim result == min(into.size, (old self).ready().size)
  claim if result > 0 or not (old self).holds_output() {
    @view().has_read((old self).view(), into[..result])
  }

  claim @position() == (old self).position() + result
  claim result <= into.size
  claim @buffered_size() == (old self).buffered_size() - result

  ready = @ready()
  count = min(ready.size, into.size)
  into[..count].copy_from(ready[..count])
  @use_up(count)
  count
}

// The next run of bytes that can be read without the device.
fn Stream.ready(self) -> [u8] {
  if @held.is_empty() { @window.ahead() } else { @held.waiting() }
}

// Moves past the start of that run.
fn Stream.use_up(edit self, count: Size) {
  require count <= @ready().size
  claim if count > 0 or not (old self).holds_output() {
    @view().has_read((old self).view(), (old self).ready()[..count])
  }

  claim @position() == (old self).position() + count

  if @held.is_empty() {
    @window.advance(count)
    @window.open_fast_reads()
  } else {
    @held.advance(count)
  }
}
