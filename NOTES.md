# Notes

## Rules that must always hold
1. Any mix of reads, writes and seeks gives me the bytes and positions of an unbuffered file. If I
   append, my writes go at its end as they're saved, and the position is only for reading.
2. No byte that I write is lost or repeated if a write fails and I retry from where it says it
   stopped. Nor is one when I change the buffer's size, even if that fails and I try again.
3. My prompt is on the device before the input that it's tied to waits.
4. Bytes that I peek at or push back are the next ones that I read, and never change the file.
   Setting the size forgets them, as a seek does.
5. A seek within the buffer costs no device call, and a large transfer bypasses the buffer.
6. When I flush by line, a line is on the device by the time its write returns.
7. Neither changing the buffer's size nor writing to a pipe or a terminal loses any input. The
   stream keeps what I pushed back, what was read ahead from a pipe or a terminal, and an end that's
   held. Those are read first, and then the device.
8. When I end a stream on a pipe or a terminal, the bytes that I get back, then any end that it
   held, and then what the device gives, are exactly what I'd have read had I gone on. I can't take
   the device without also getting those bytes and that end.
9. Appending never overwrites a byte. Each byte that it takes, unless I discard it, reaches the file
   once and in order, whatever others add meanwhile.
10. If adding a record as README.md's sample does fails, every earlier record is still whole, saved
    or waiting, and the log has no byte that nobody wrote.
11. After I set a file's size, no byte that was past the cut is ever read or saved again.
12. A stream pays nothing, in device calls or time, for appending, setting a size or changing its
    buffer's size, unless it does that.
13. A device that has only `is_seekable`, `read`, `write` and `size` works. If it's a file, a call
    that needs it to append or to set its size fails with `:unsupported`.
14. The package's claims don't stop my release because of what my device holds, even if it's
    scripted or tied.
15. Loads that keep going mostly unread don't stay large, within the limits that README.md gives.
    They shrink even where smaller loads take more device calls. But that costs no call when I read
    in order or backward, or patch records or chunks in order.
16. Repeating a change of the buffer's size costs no more because much input is held, and nor does a
    peek that fails again, apart from a file's buffered bytes.
17. Reading input that I pushed back, or that waited while I wrote, is no slower than at c2fdde6.
    For the benchmark's jobs, that means at most 1% more instructions, and no measurably longer.

## Other rules
### Files
- A stream takes it that nobody else changes the part of a file that it has buffered. It does see a
  file grow.
- Two writes to one buffer are saved by one call, which rewrites the unchanged bytes between them.
  Those count as unsaved, even once a cut has taken the second write.
- A simulated file holds at most 1 GiB, unless it's given another `max_size`. One that starts out
  larger can still be cut to any smaller size.

### Loads
- Loads also halve once the reader has jumped far 16 times in a row, down to 64 bytes or what the
  read asks for. They double each time that the reader stays near.
- Only a file's loads shrink for going unread, and they do even for a reader who works backward.
  Only the bytes beyond what the read asked for count. A load that's followed by a far jump counts
  as a jump, and not as unread.
- When the reader steps back out of the buffer twice in a row, by at most half its size, the load
  starts before the position. `read_some` always loads from the position.

### Faults
- A read that has to move the buffer saves it first, so it can fail with a write's fault.
- A stream never retries a fault by itself, even `:interrupted`, and no fault is remembered.
- A device that takes none of a write, and reports no fault, makes it fail with `:stalled`.

### Peeking and pushing back
- A write to a file goes where the pushed-back bytes began, and forgets them even if it then fails,
  unless it appends.
- Pushing back past the start makes the position negative. A write to a file is refused there, with
  `:out_of_range`, unless it appends. So is setting the size.
- After `discard_unsaved`, a file's unsaved bytes that were only peeked at are gone, and the next
  read gets the device's.

### Lines and logs
- When flushing by line, a write's last line break is only taken once it's on the device. A write
  that fails before then may have taken earlier line breaks that are still unsaved. The retry saves
  them.
- If an appending write can't save its lines, it takes only the bytes that reached the file, so that
  a later flush can't send part of it alone.
- An appending write fits if it and the waiting bytes are at most the buffer's size. That counts the
  whole write, even the text after its last line break when flushing by line.

### Changing the buffer's size
- A change drops what a file has in the buffer, even if the size is the same. That includes bytes
  that were pushed back just as they were read, and those of a peek that stayed within the buffer.
- On a pipe or a terminal, the held input moves to memory of just its size. Later changes leave it
  there, unless most of it has been read.

### Pipes and terminals
- Input that was read ahead waits beside the buffer while output needs that.
- If a stream's own output would block when it's sent before a read, the stream reads anyway, so
  that the two ends can't wait for each other. Any other fault fails the read.
- While output is blocked, a small read loads a buffer's worth, but at most 8,192 bytes. The output
  is tried again when those are used up.
- An end of input that a peek or a short read came across is kept until a read returns nothing. The
  read after that asks the device again.
