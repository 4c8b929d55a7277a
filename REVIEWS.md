# Reviews

## 2027-01-07, at 8681d4c
I called the package from programs of my own, in optimized builds. 200,000 random runs of 300 calls
each matched plain lists. They covered files, logs with another writer, and pipes, with faults,
short transfers, buffers of 1 to 8,192 bytes, and changes of both the file's and the buffer's size.
I also ran README.md's three samples from an importing program, tried terminals, ties and the gaps
below by hand, and measured the time and memory that `set_capacity` takes. No call of the library
lost or repeated a byte.

### Bugs, worst first
1. **README.md's `add_record` can replace earlier records with zeros.**
   - Input: the sample's function, on an appending `Stream<Scripted<File>>` whose file holds "a\n".
     Call `log.write("start\n")`, plan `[:normal, :fault(:interrupted)]`, and call
     `add_record(edit log, "hello\n")`.
   - Right answer: it fails, and "start\n" is still saved or waiting. It "adds all of a record, or
     none of it", and nothing says that the log has to be flushed first.
   - What it did: it failed with `:interrupted`. The file held "a\n" and six zero bytes, with
     nothing unsaved. Each call did as it's documented, but callers will copy the sample.
2. **Changing the size for each message takes quadratic time on a pipe.**
   - Input: a closed pipe holds 16 MB of 16-byte lines, and the stream's buffer is 16 MB. After each
     `read_until('\n', …)`, call `set_capacity(64)`, as a reader would who lets each header choose
     the size.
   - Right answer: well under a second, since each call only replaces a buffer of 64 bytes. With
     just the first of those calls, the job takes 31 ms.
   - What it did: it took 186 s. With 4 MB it took 11 s, and with 1 MB, 0.5 s.
3. **A pipe's held input keeps its memory if it's peeked at before it's read.**
   - Input: `read_pipe_afterward` in bench/idle.stet, with `stream.peek(edit bytes)` before its last
     read. So each of 2,000 streams with a 1 MB buffer reads a byte, changes its buffer to 64, peeks
     at the rest of that megabyte, and reads it.
   - Right answer: about 4 MB in all, as without the peek. README.md says "that memory is given back
     once you've read it", and so does NOTES.md.
   - What it did: the peak was 2,007 MB. On a file, peeking at a megabyte, changing the size and
     then calling `seek(0)` gave 2,008 MB, against 4 MB without the seek.
4. **Changing the size keeps a file's peeked bytes if the peek went past the buffer's end.**
   - Input: a file holds "a" to "z", and the buffer is 4. Read 3 bytes, peek at 2, and call
     `set_capacity(16)`. Another writer turns the file to capitals. Read 2 bytes.
   - Right answer: "DE", from the device call `read(3, 16)`. NOTES.md says that the change drops
     "buffered bytes that were peeked at", and README.md that what was read ahead "is loaded again".
   - What it did: "dE", with `read(4, 16)`. After a first read of 1 byte, it rightly gives "BC". A
     peek at 8 bytes of a new stream leaves all 8 stale.
5. **A pipe can refuse a seek with the wrong fault.**
   - Input: read a byte from a pipe, and call `seek_by(Int.max_value())`.
   - Right answer: `:not_seekable`, which NOTES.md gives for every seek on a pipe.
   - What it did: it failed with `:out_of_range`.

### For the owner to decide
These look deliberate, but each could hurt a user.
- **A size that memory can't hold stops the program.** `set_capacity(1 << 40)` exits with "The
  program ran out of memory", and can't be caught. A size that comes from a header needs a limit.
- **A closed pipe's last input can't be read while output is unsaved.** The far end sends "one\n"
  and closes, with "hi" unsaved. Each read fails with `:closed`, until `discard_unsaved`.
- **A save can undo another writer's change to bytes that I never wrote.** Read from "aaaaaaaa", and
  write "X" at 0 and "Y" at 7, while another puts "O" at 3. A flush leaves "XaaaaaaY".
- **Another stream's cut isn't noticed, even under the lock that README.md suggests.** Read a byte
  of "ok\nhel", let another cut it to "ok\n", and append "hi\nthere\n". The rest reads as
  "k\nhelthere\n", though the file holds "ok\nhi\nthere\n".
- **An appended write can succeed with only its start in the file.** With a buffer of 8 and a device
  that takes 5 bytes, `write("0123456789")` leaves "56789" waiting until the next save. When
  flushing by line, writing "one\ntw" and "o\n" does keep each line whole.
- **A loop that reads lines until it gets 0 can drop the last one.** If "last" arrives, the read
  would block, and the pipe then closes, the retry returns 0 with "last" in the list.
- **Tied output that would block fails every read,** even with input waiting.
- **Handing a terminal on as the sample does a pipe loses an end of input.** After a peek past
  "a\n" and Ctrl-D, the next stream reads straight on into the next line.
