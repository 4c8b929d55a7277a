# Reviews

## 2027-01-07, at 8681d4c
I called the package from programs of my own, in optimized builds. 200,000 random runs of 300 calls
each matched plain lists. They covered files, logs with another writer, and pipes, with faults,
short transfers, buffers of 1 to 8,192 bytes, and changes of both the file's and the buffer's size.
I also ran README.md's three samples from an importing program, tried terminals, ties and the gaps
below by hand, and measured the time and memory that `set_capacity` takes. No call of the library
lost or repeated a byte.

### Bugs, worst first
1. **README.md's `add_record` can replace earlier records with zeros.**
   - Input: the sample's function, on an appending `Stream<Scripted<File>>` whose file holds "a\n".
     Call `log.write("start\n")`, plan `[:normal, :fault(:interrupted)]`, and call
     `add_record(edit log, "hello\n")`.
   - Right answer: it fails, and "start\n" is still saved or waiting. It "adds all of a record, or
     none of it", and nothing says that the log has to be flushed first.
   - What it did: it failed with `:interrupted`. The file held "a\n" and six zero bytes, with
     nothing unsaved. Each call did as it's documented, but callers will copy the sample.
2. **Changing the size for each message takes quadratic time on a pipe.**
   - Input: a closed pipe holds 16 MB of 16-byte lines, and the stream's buffer is 16 MB. After each
     `read_until('\n', …)`, call `set_capacity(64)`, as a reader would who lets each header choose
     the size.
   - Right answer: well under a second, since each call only replaces a buffer of 64 bytes. With
     just the first of those calls, the job takes 31 ms.
   - What it did: it took 186 s. With 4 MB it took 11 s, and with 1 MB, 0.5 s.
3. **A pipe's held input keeps its memory if it's peeked at before it's read.**
   - Input: `read_pipe_afterward` in bench/idle.stet, with `stream.peek(edit bytes)` before its last
     read. So each of 2,000 streams with a 1 MB buffer reads a byte, changes its buffer to 64, peeks
     at the rest of that megabyte, and reads it.
   - Right answer: about 4 MB in all, as without the peek. README.md says "that memory is given back
     once you've read it", and so does NOTES.md.
   - What it did: the peak was 2,007 MB. On a file, peeking at a megabyte, changing the size and
     then calling `seek(0)` gave 2,008 MB, against 4 MB without the seek.
4. **Changing the size keeps a file's peeked bytes if the peek went past the buffer's end.**
   - Input: a file holds "a" to "z", and the buffer is 4. Read 3 bytes, peek at 2, and call
     `set_capacity(16)`. Another writer turns the file to capitals. Read 2 bytes.
   - Right answer: "DE", from the device call `read(3, 16)`. NOTES.md says that the change drops
     "buffered bytes that were peeked at", and README.md that what was read ahead "is loaded again".
   - What it did: "dE", with `read(4, 16)`. After a first read of 1 byte, it rightly gives "BC". A
     peek at 8 bytes of a new stream leaves all 8 stale.
5. **A pipe can refuse a seek with the wrong fault.**
   - Input: read a byte from a pipe, and call `seek_by(Int.max_value())`.
   - Right answer: `:not_seekable`, which NOTES.md gives for every seek on a pipe.
   - What it did: it failed with `:out_of_range`.

### For the owner to decide
These look deliberate, but each could hurt a user.
- **A size that memory can't hold stops the program.** `set_capacity(1 << 40)` exits with "The
  program ran out of memory", and can't be caught. A size that comes from a header needs a limit.
- **A closed pipe's last input can't be read while output is unsaved.** The far end sends "one\n"
  and closes, with "hi" unsaved. Each read fails with `:closed`, until `discard_unsaved`.
- **A save can undo another writer's change to bytes that I never wrote.** Read from "aaaaaaaa", and
  write "X" at 0 and "Y" at 7, while another puts "O" at 3. A flush leaves "XaaaaaaY".
- **Another stream's cut isn't noticed, even under the lock that README.md suggests.** Read a byte
  of "ok\nhel", let another cut it to "ok\n", and append "hi\nthere\n". The rest reads as
  "k\nhelthere\n", though the file holds "ok\nhi\nthere\n".
- **An appended write can succeed with only its start in the file.** With a buffer of 8 and a device
  that takes 5 bytes, `write("0123456789")` leaves "56789" waiting until the next save. When
  flushing by line, writing "one\ntw" and "o\n" does keep each line whole.
- **A loop that reads lines until it gets 0 can drop the last one.** If "last" arrives, the read
  would block, and the pipe then closes, the retry returns 0 with "last" in the list.
- **Tied output that would block fails every read,** even with input waiting.
- **Handing a terminal on as the sample does a pipe loses an end of input.** After a peek past
  "a\n" and Ctrl-D, the next stream reads straight on into the next line.

## 2027-01-07, again, at e5801be
The code hasn't changed, so the bugs above still stand. I looked where that review didn't.
- I added the package to programs with devices of their own, over a real file and over standard
  input and output, and tried to release them.
- 200,000 random runs of 300 calls on a tied terminal matched plain lists. Its output was a
  terminal, a narrow pipe, a file or a log. The runs had faults, ends of input, discards, untying,
  handing on and changes of either buffer's size. No byte, end or prompt was lost, repeated or late.
- I timed sliding peeks, reading and patching backward, binary search, updating a header, filtering
  a file in place and waiting for a large message, and counted their device calls.

### Bugs, worst first
1. **A program that writes to a real file through a device of its own can't be released.**
   - Input: in a new project, add the package as README.md says, and run `stet release` on this.
     ```stet
     import io
     import local/seekbuf { Device, Fault, Offset, Stream }

     unique type Disk { file: io.File }

     Disk is Device {
       fn is_seekable(self) -> Bool { true }

       fn read(edit self, at: Offset, edit into: [u8]) -> Size {
         @file.read_at(at, edit into) catch _ { fail Fault.io_error }
       }

       fn write(edit self, at: Offset, bytes: [u8]) -> Size {
         @file.write_at(at, bytes) catch _ { fail Fault.io_error }
         bytes.size
       }

       fn size(edit self) -> Size {
         @file.size() catch _ { fail Fault.io_error }
       }
     }

     fn main() {
       var file = Stream.new(Disk { file: io.open_to_write("data.txt") })
       file.write("hello")
       file.flush()
     }
     ```
   - Right answer: it's released. README.md says that the package "works over any type that meets
     its `Device` trait", and rule 13 of NOTES.md that a device with these four functions works. The
     same program is released with the package as it was at 1d41b63. It fails from bfa3c48, after
     the ticket on logs, which asked that such a device work "unchanged".
   - What it did: "release: FAILED: 3 claims aren't proved", at the package's appending.stet:8,
     appending.stet:52 and writing.stet:138. `stet prove` fails too, though `stet build` works.
   - It still fails with all six functions, without `unique`, with the file in a `Box`, or if the
     device holds an `io.File` that it never uses. Inside `Scripted`, it fails at device.stet:49 and
     65. It's released if it only reads, or if the device holds no `io.File`.
2. **Filtering a file in place loads a whole buffer for each line.**
   - Input: a file has 16 MB of the line "0123456789abcd\r\n", and the buffer is 1 MB. To drop the
     carriage returns, repeat this: seek to the reading offset, `read_until('\n', …)`, seek to the
     writing offset, and write the line without its "\r".
   - Right answer: a few seconds at most. The two offsets are less than a buffer apart, and the job
     takes 3 s with a buffer of 64 bytes and 10 s with none. README.md says that small reads and
     writes "cost a device call or two for each buffer".
   - What it did: it took 60 s on a real file. The default buffer shows the same waste: with 1 MB of
     those lines, the first 8,000 took 14,977 calls, such as `write(119955, 15)`,
     `read(127968, 8192)`, `write(119970, 15)` and `read(127984, 8192)`.
3. **Peeking until a large message has arrived takes quadratic time.**
   - Input: an open pipe has the default buffer. The far end sends 4,096 bytes at a time, and after
     each piece I `peek` at 64 MB, which fails with `:would_block` until it's all there.
   - Right answer: well under a second. README.md lets a peek "look ahead, by any distance", and a
     peek that fails reports no bytes. Retrying `read` in the same way takes 14 ms.
   - What it did: it took 266 s. For 16 MB it took 18 s, and for 4 MB, 0.9 s.

### For the owner to decide
- **Handing a file on as the sample does a pipe reads the header again.** With
  `File.new("header\nbody")` in place of the pipe, the "body" is "header\n". `Parts` has no
  position, and a new stream starts at 0. That would hit code whose input may be either, such as
  standard input. README.md doesn't say to carry the position over.
- **Writes that work backward aren't buffered.** Write 4 MB as 16-byte records from last to first,
  and peek at a byte after each. Every record costs a write and a load of the whole buffer, so with
  a buffer of 1 MB the device reads 240 GB, in 12 s.
