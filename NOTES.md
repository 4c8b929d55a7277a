# Notes

## Rules that must always hold
1. Any mix of reads, writes and seeks gives me the bytes and positions of an unbuffered file. If I
   append, my writes go at its end as they're saved, and the position is only for reading.
2. If a write fails and I retry from where it says it stopped, no byte is lost or repeated.
3. My prompt is on the device before the input that it's tied to waits.
4. Bytes that I peek at or push back are the next ones that I read, and never change the file.
   Setting the size forgets them, as a seek does.
5. A seek within the buffer costs no device call, and a large transfer bypasses the buffer.
6. When I flush by line, a line is on the device by the time its write returns.
7. Writing to a pipe or a terminal never loses input that was read ahead.
8. When I end a stream on a pipe or a terminal, the bytes that I get back, then any end that it
   held, and then what the device gives, are exactly what I'd have read had I gone on.
9. I can't take the device from a stream without also getting those bytes and that end.
10. Appending never overwrites a byte. Each byte that it takes, unless I discard it, reaches the
    file once and in order, whatever others add meanwhile.
11. After I set a file's size, no byte that was past the cut is ever read or saved again.
12. A stream that neither appends nor sets a size pays nothing for them, in device calls or time.
13. A device that has only `is_seekable`, `read`, `write` and `size` works. If it's a file, a call
    that needs it to append or to set its size fails with `:unsupported`.
14. Changing the buffer's size never loses or repeats a byte that I wrote, even if it fails and I
    try again. Nor does it lose any input: it keeps what I pushed back, what was read ahead from a
    pipe or a terminal, and an end that's held. Those are read first, and then the device.
15. A stream that never changes its buffer's size pays nothing for that, in device calls or time.
16. The package's claims don't stop my release because of what my device holds, even if it's
    scripted or tied.
17. If adding a record as README.md's sample does fails, every earlier record is still whole, saved
    or waiting, and the log has no byte that nobody wrote.
18. Loads that keep going mostly unread don't stay large, within the limits that README.md gives.
    They shrink even where smaller loads take more device calls. But that costs no call when I read
    in order or backward, or patch records or chunks in order.
19. Repeating a change of the buffer's size costs no more because much input is held, and nor does a
    peek that fails again, apart from a file's buffered bytes.

## Other rules
- Lending the device is enough. A caller can still read from it, swap another in, or copy one that
  isn't `unique`, and the stream then keeps its input.
- A stream takes it that nobody else changes the part of a file that it has buffered. It does see a
  file grow.
- Two writes to one buffer are saved by one call, which rewrites the unchanged bytes between them.
  Those count as unsaved, even once a cut has taken the second write.
- Writes that work backward, outside what's buffered, each cost a device call.
- A read loads a whole buffer, until the reader has jumped far 16 times in a row. Then loads halve,
  down to 64 bytes or what the read asks for. They double each time that the reader stays near.
- Loads from a file also halve once 16 in a row have gone mostly unread, even for a reader who works
  backward, and double after each that hasn't. Only the bytes beyond what the read asked for count.
  A load that's followed by a far jump counts toward the rule above, and not this one.
- When the reader steps back out of the buffer twice in a row, by at most half its size, the load
  starts before the position. `read_some` always loads from the position.
- A read that has to move the buffer saves it first, so it can fail with a write's fault.
- A stream never retries a fault by itself, even `:interrupted`, and no fault is remembered.
- A device that takes none of a write, and reports no fault, makes it fail with `:stalled`.
- Dropping a stream loses its unsaved bytes, and isn't an error.
- The count and the limit of `read_until` are for one call, so a retry starts both afresh.
- Pushing back follows C's `ungetc`: the file never changes, the position moves back, and a seek
  forgets the bytes. There's no limit on how many.
- Pushed-back bytes may wait in a side list, beside the one buffer. So does input that was read
  ahead from a pipe or a terminal, while output needs the buffer. Appended bytes wait in another,
  of up to a buffer's size.
- A write to a file goes where the pushed-back bytes began, and forgets them even if it then fails.
  An appending write keeps them.
- `discard_unsaved` keeps what was pushed back. A file's unsaved bytes that were only peeked at are
  gone, and the next read gets the device's.
- Pushing back past the start makes the position negative. A write to a file is refused there, with
  `:out_of_range`, unless it appends. So is setting the size.
- When flushing by line, a write's last line break is only taken once it's on the device. A write
  that fails before then may have taken earlier line breaks that are still unsaved. The retry saves
  them.
- If an appending write can't save its lines, it takes only the bytes that reached the file, so that
  a later flush can't send part of it alone.
- An appending write fits if it and the waiting bytes are at most the buffer's size. That counts the
  whole write, even the text after its last line break when flushing by line.
- Changing the buffer's size drops what was read ahead from a file, even if the size is the same.
  That includes buffered bytes that were peeked at, or pushed back just as they were read, so the
  next read gets them from the device. But after a peek that went past the buffer's end, the peeked
  bytes may outlast the change. So may their memory, even after a seek.
- On a pipe or a terminal, the input that's held at that change moves to a side list of just its
  size. That memory is given back once it has all been read. Later changes leave it there, unless
  most of it has been read.
- After that change, loads are a whole buffer again, and earlier jumps and steps back don't count.
- A pipe or a terminal refuses every seek, and every size that's set, with `:not_seekable`. Its
  position counts the bytes read and written. A `seek_by` whose sum overflows fails with
  `:out_of_range` instead.
- A stream on a pipe or a terminal sends its own output before it reads. If that would block, it
  reads anyway, so that the two ends can't wait for each other. Any other fault fails the read.
- While output is blocked, a small read loads a buffer's worth, but at most 8,192 bytes. The output
  is tried again when those are used up.
- An output is tied to one input at a time, and `untie` frees it for another.
- If tied output can't be flushed, even because it would block, the read fails with that fault.
- On a pipe or a terminal, an end of input that a peek or a short read came across is kept until a
  read returns nothing. The read after that asks the device again.
- Ending a stream calls no device. On a file, it forgets what was pushed back, as a seek does.
  A file that's handed on starts again at 0, unless I seek.
- A simulated file holds at most 1 GiB, unless it's given another `max_size`. One that starts
  out larger can still be cut to any smaller size.
