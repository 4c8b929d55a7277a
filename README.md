# seekbuf
seekbuf is a Stet package that makes small reads and writes cheap. It puts one buffer in front of a
*device*, which is a file, a pipe or a terminal, so that the device is called about once for each
buffer of bytes, and not once for each byte. You can mix reading, writing, seeking, peeking and
pushing bytes back in any order, and you get the same bytes and positions as with no buffer.

The package comes with simulated devices that live in memory. To use a real file, you write
[a device of your own](#writing-a-device-of-your-own), which takes four short functions.

That no byte is lost, repeated or misplaced is [proved](#whats-proved) for the simulated devices,
even when they stop short or fail. Speed, memory and most counts of device calls are
[only tested](#whats-only-tested).

## Getting started
In your own project, run `stet add DIR local/seekbuf`, where DIR is this folder. Then put this in
src/main.stet, and run it with `stet run src/main.stet`. It edits a file in place.

```stet
import local/seekbuf { Stream }
import local/seekbuf/simulated { File }

fn main() {
  var file = Stream.new(File.new("hello world"))

  // Read the first word, and write over the second.
  var word = List<u8>()
  _ = file.read_until(' ', edit word)
  file.write("there")

  // Go back, change one byte, and save both changes.
  file.seek(0)
  file.write_byte('H')
  file.flush()
  Console.print(file.device().bytes.utf8_lossy())
}
```

The device gets one read and one write, and the program prints:

```text
Hello there
```

A byte that you've written is *unsaved* until the stream sends it to the device. **Flush a stream
before you drop it,** or its unsaved bytes are silently lost. demo/main.stet is a longer tour.

## The calls
| Call | What it does |
|-|-|
| `Stream.new(device, capacity, flushing, mode)` | Opens a stream at position 0. The buffer is 8,192 bytes by default, and 1 means unbuffered. `flushing` is `:when_full` or `:each_line`, and `mode` is `:overwrite` or `:append`. |
| `read_byte()`, `read(edit into)` | Read a byte, or fill a slice. They only stop short at the end of the input. |
| `read_some(edit into)` | Reads, and returns as soon as it has any bytes. |
| `read_until(delimiter, edit list, max_bytes)` | Appends a line or a record to a list. |
| `peek_byte()`, `peek(edit into)` | Look ahead by any distance, and leave the bytes to be read. |
| `unread_byte(byte)`, `unread(bytes)` | Push back any bytes, as many as you like, and move the position back. The bytes never change the file, and a seek forgets them. |
| `write_byte(byte)`, `write(bytes)` | Write at the position, or append. |
| `flush()` | Saves what's unsaved. |
| `unsaved_size()`, `discard_unsaved()` | Count the unsaved bytes, or give up on them. |
| `position()`, `seek(offset)`, `seek_by(distance)` | Give the position, or move it. They never call the device. |
| `size()`, `seek_from_end(distance)` | Give a file's size, or move to its end plus a distance. They ask the device for its size. |
| `set_size(size)` | Cuts a file or adds zeros, at once. The position stays, and what was pushed back is forgotten. |
| `capacity()`, `set_capacity(capacity)` | Give the buffer's size, or flush and then change it. |
| `input.tie(output)`, `untie(input)` | Tie an output to an input, so that it's flushed before the input waits, or separate them again. |
| `device()` | Lends the device, to look at or to change. |
| `into_parts()` | Ends a stream that has nothing unsaved, and returns `Parts { device, input, has_end }`. |

A pipe or a terminal can't seek, so its position just counts the bytes that were read and written.

## When a call fails
A call fails with `Error { fault, transferred }`. It did its job for the first `transferred` bytes,
and not for the rest.
- To retry `write(bytes)`, write `bytes[error.transferred..]`.
- To retry `write_byte`, `flush`, `set_capacity` or a peek, call it again. A peek that fails reports
  no bytes, and may leave anything in your slice.
- To retry `read_until`, pass the same list, and take `transferred` off `max_bytes`. The retry
  counts only its own bytes, so it may return 0 with an unfinished last line in the list.

On a pipe or a terminal, a seek or `set_size` fails with `:not_seekable`. The exception is a
`seek_by` whose sum overflows, which fails with `:out_of_range`.

## Other jobs
### Showing a prompt before the input waits
Tie an output to an input, and the output is flushed before each read from the input's device. The
input owns that output until you call `untie`, and you reach it as `device().output`.

```stet
import local/seekbuf { Stream }
import local/seekbuf/simulated { Terminal }

fn main() {
  var input = Stream.new(Terminal.new()).tie(Stream.new(Terminal.new(), flushing: :each_line))
  input.device().input.type_keys("y\n")
  input.device().output.write("Save?")
  if input.read_byte() == 'y' {
    Console.print(input.device().output.device().screen.utf8_lossy())
  }
}
```

The prompt has no line break, but it's on the screen by the time the answer is read:

```text
Save?
```

If the tied output can't be flushed, the read fails with that fault. **So if you drive a filter
through two pipes, don't tie them.** Output that would block fails the read even when input is
waiting, and once both pipes are full, you and the filter would each wait for the other. Keep the
two streams apart, and read whenever a write or a flush would block.

### Keeping a log
With `mode: :append`, bytes go at the file's end as it is when they're saved, so they never replace
another writer's. On a pipe or a terminal it changes nothing. This log recovers from a full disk:

```stet
import local/seekbuf { Error, Stream }
import local/seekbuf/simulated { File }

// Adds all of a record, or none of it, though part may stay if the cut fails too. If the file has
// other writers, hold a lock around this.
fn add_record(edit log: Stream<File>, record: Str) {
  log.flush()  // Otherwise a failure would discard earlier records along with this one.
  size = log.size()
  {
    log.write(record)
    log.flush()
  } catch error {
    log.discard_unsaved()  // Otherwise set_size would try to save them first.
    log.set_size(size)
    fail error
  }
}

fn main() {
  var log = Stream.new(File { max_size: 6 }, mode: :append)
  for record in ["ok\n", "hello\n", "hi\n"] {
    add_record(edit log, record) catch Error { fault: :no_space, .. } { Log.line("no room") }
  }

  Console.print(log.device().bytes.utf8_lossy().trim())
}
```

The second record doesn't fit, so "no room" goes to standard error, and the log holds the other two:

```text
ok
hi
```

**A cut takes every byte past it, whoever wrote it.** Appending needs no lock, but cutting a shared
file does, and another stream that has buffered those bytes won't know that they've gone.

- Small writes share a device call, and a write isn't split between calls. If it doesn't fit with
  those that are waiting, they're saved first. When flushing by line, the text after a small write's
  last line break still waits.
- **If the device stops short, another writer's bytes may come in the middle of your write,** since
  the remainder is appended by a later call.
- The position starts at 0, and is only for reading. A write keeps it, and what was peeked at or
  pushed back. Unsaved bytes wait beside the buffer, up to as many as it holds.
- A read or a peek that needs the device first saves what's unsaved, and fails if that does. So does
  `set_size`. On a stream that doesn't append, unsaved bytes before the cut stay unsaved.

### Handing a device on
A stream reads ahead, and a pipe or a terminal won't give those bytes again. So `into_parts` gives
them back as `input`, after any that you pushed back. Push them back on the next stream:

```stet
import local/seekbuf { Parts, Stream }
import local/seekbuf/simulated { Pipe }

fn main() {
  var pipe = Pipe.new(), header = List<u8>(), body = List<u8>()
  pipe.send("header\nbody")
  pipe.close()
  var first = Stream.new(pipe)
  _ = first.read_until('\n', edit header)

  Parts { device, input, .. } = first.into_parts()
  var second = Stream.new(device)
  second.unread(input)
  _ = second.read_until('\n', edit body)
  Console.print(body.utf8_lossy())
}
```

It prints:

```text
body
```

As after any push, the new stream's position starts below 0, by the size of `input`.

`has_end` says that an end of the input comes after those bytes: the stream came across it, and no
read has yet reported it by returning nothing. A closed pipe gives its end again, so the example
ignores it. **A terminal doesn't,** so treat `input` as the last bytes before that end.

**A file that's handed on starts again at 0, unless you seek.** It still has its bytes, so it gives
back none, and no end, and what you pushed back is forgotten. To carry on from the same place, note
`position()` before you end the first stream, and seek there in the second.

A tied input follows the rule of its own device, and `device.output` stays as it was, with any
unsaved bytes.

### Changing the buffer's size
`set_capacity` takes any size that `Stream.new` does. It flushes, replaces the buffer with an empty
one, and gives the old one's memory back. If its flush fails, so does the change, and the buffer
keeps its size. It makes no other device call.

The position, flushing by line, appending and any tie stay, and so does what's left to read.
- A pipe or a terminal can't give again what was read ahead. So that input waits beside the new
  buffer, as pushed-back bytes do, and its memory is given back once you've read it. Repeating a
  change doesn't cost more because much input is held.
- What was read ahead from a file is loaded again. But after a peek that went past the buffer's end,
  the peeked bytes may outlast the change. So may their memory, even after a seek.

### Writing a device of your own
The module `simulated` has `File`, `Pipe` and `Terminal`. It also has `Scripted`, which wraps any
device, records its calls, and makes the ones that you choose stop short or fail.

For anything else, write `is_seekable`, `read`, `write` and `size`, as the `Device` trait in
device.stet describes them. test/real_file.sh has them for a real file. A file may also have
`write_at_end` and `set_file_size`. If it doesn't, a call that needs one fails with `:unsupported`,
"the device can't do that". The trait's `view` is optional, and only for proofs.

`device()` only lends the device, so `into_parts` is the one way to take it. Declare a pipe or a
terminal of your own as a `unique type`, as `Pipe` and `Terminal` are, or a caller could pass a copy
on by mistake. Reading from a lent device, or swapping another in, goes behind the stream's back:
the stream keeps the input that it holds.

## What's proved
These rules are proved for any size of buffer, even if any device call stops short or fails. Each
call's claims are beside its code, and those that take several calls are in proved.stet. They use
the terms of model.stet, which says what reading and writing mean with no buffer.
- **Reads** of every kind give the next bytes, once and in order, and move the position by as many,
  even if they fail. They see unsaved writes, and don't change what a file will hold. On a file or
  a pipe, none reports an end before the input's real one.
- **Writes** take exactly the bytes that they report, at a file's position, or at the end of the
  output or of a file that's appended to. So retrying until a write and a flush succeed puts each
  byte on the device once. `flush` succeeds exactly when it leaves nothing unsaved.
- **An appending stream** only ever adds to its file, except by `set_size`. Its writes keep the
  position and what's left to read. If another writer adds to a `File` between its calls, those
  bytes come before the unsaved ones, which are unchanged.
- **The log sample's `add_record`,** on a scripted `File`, keeps every earlier byte of the log,
  saved or waiting, and adds none but the record's. If it succeeds, all of them are saved. If it
  fails, none of the record stays, unless the cut failed too.
- **`set_size`** leaves exactly the bytes before the cut, saved or not, and then zeros. Those are
  all that's left to read or save, and the position stays. If it fails, the stream has the same
  bytes as before. A bad size, a negative position or a pipe is refused, with no change at all.
- **`set_capacity`** keeps the position, what's been written and what's left to read, even if it
  fails, so retrying puts each byte on the device once. If it succeeds, nothing is unsaved, and the
  buffer is empty and of the new size. If it fails, some bytes are still unsaved, and the buffer
  keeps its size. With nothing to save, it leaves the device alone. On a tied input, it never
  changes the output.
- **Peeks** show the next bytes and leave them there. **Pushed-back bytes** are the next to be read,
  even if `discard_unsaved` follows the push, and never change the file.
- **`seek` and `seek_by`** succeed exactly when the device can seek and the offset is from 0 to
  2^56. They land there or change nothing. `size` and `seek_from_end` count the unsaved bytes.
- **The device is left alone** by `seek` and `seek_by`, and by a read or a peek of bytes that are in
  the buffer. That isn't proved of `read_until`.
- **A write to a pipe or a terminal** keeps all of the input, including what was read ahead.
- **Ending a stream** leaves the device as it is. On a pipe or a terminal, the bytes that you get
  back and then the device's are exactly those that were left to read, and a new stream that has
  them pushed back has the same bytes to read. A file gives back no bytes and no end.
- **When flushing by line,** a write that succeeds has saved everything up to its last line break.
- **Large transfers start directly.** If a write of a buffer's worth or more succeeds, the device
  was offered all of it straight from your memory. If a `read` needs that much from the device, and
  succeeds with some of it, the device was asked to put it all straight into your memory.
- **A tied input's** device is only read once all of the tied output is on its own device.
- **No index or sum can panic,** and every loop ends if the device's calls do.

### Where the proofs stop
- The rules about bytes and lines need a device that gives a `view` of what it holds, and proves the
  claims in device.stet. `File`, `Pipe` and `Terminal` do, even inside `Scripted` or a tie. If your
  own device doesn't, only the rules about positions, device calls and panics are proved for it.
  Nothing is claimed about a device's other fields, even those that its functions never change.
- They assume that nobody changes the device behind the stream's back, with two exceptions. Between
  calls, the far end may send more to an open `Pipe`, and another writer may add to a `File` that
  you append to. That writer's bytes may still land in the middle of one of your writes. Typing,
  receiving and closing between calls are only tested, as is adding to a file during a call.
- That a call doesn't fail for no reason is only partly proved, for positions from 0 to 2^59. On a
  scripted file or pipe, a read, peek, write, flush or `set_capacity` only fails if a transfer
  failed or stalled. `set_size` succeeds on a `File` that has room, if nothing is waiting to be
  appended. Other devices, `size`, `seek_from_end` and which fault a call gives are only tested.
- The rule on large transfers goes by the stream's own record of what it hands the device. That the
  record matches the device's calls is only tested.
- They say nothing of time or memory. **A buffer that memory can't hold stops the program,** in
  `Stream.new` or `set_capacity`, so limit any size that comes from your input.

## What's only tested
Tests check the following, and no proof does.
- Where a terminal's ends of input fall, that each is reported once, and its echo.
- Whether an ended stream on a pipe or a terminal says that it held an end.
- That a program can't move or copy a `Pipe` or a `Terminal` out of a stream (test/misuse.sh).
- That small reads and writes are buffered at all, and that those in order cost a device call or two
  for each buffer.
- That an appending write isn't split between device calls, and that a read saves before it asks.
- That `set_size` is one device call, and that a device with only four functions still works.
- That a program whose device holds a real file is released, with no proof from you
  (test/release.sh), even if it's scripted or on either side of a tie
  (slow/release_every_call.sh).
- How loads follow a reader who jumps, works backward or leaves them unread, and that `set_capacity`
  starts them afresh.
- That `set_capacity` makes only a flush's device calls, and gives memory back. test/idle_memory.sh
  keeps 2,000 streams open that each began with 1 MB, and they take about 4 MB in all.
- That filtering in place, changing the buffer's size for each line and retrying a large peek don't
  crawl, and that no small call costs more because much input is held (test/crawl.sh).
- How many instructions each kind of read or peek takes when the input was pushed back, or waits
  beside the buffer (test/instructions.sh, which needs valgrind and x86-64 with AVX2).
- That a stream on a pipe or a terminal sends its own output before it reads.
- That the samples on this page print what it shows (test/readme.sh).

Random mixes of calls, with short transfers and failures, are also compared with a plain file, with
the two ends of a pipe and of a terminal, and with the screen of a tie. On a pipe or a terminal,
some end the stream midway, and check what the next reader gets. On a file, some set its size, and
some append while other writers get in before any device call. On each device, some keep changing
the buffer's size. test/full_load.sh runs the benchmark's jobs at full size, in about 1.2 GB. It
compares each byte of the files and screens that they write, and sums of what they read, with
answers from plain lists. It also hands on a pipe with 64 MB of held input, copies one while both
buffers change size, and cuts a file of that size after peeking at all of it.

## What's checked at run time
A stream panics if its device reports more bytes than it was asked to move, and `into_parts` does
if there are unsaved bytes. A stream may also panic once transfers take its position past 2^60.

## What calls cost
A transfer that's at least as large as the buffer goes directly to or from your memory. If the
device stops short, a remainder that's smaller than the buffer goes through the buffer.

Small writes share a device call when they go forward, or stay within what's buffered. **Writes that
work backward, outside what's buffered, each cost a device call.**

A stream keeps what has arrived for a peek that fails, so you can wait for a large message by
retrying. Each try costs about as much as the bytes that are new. On a file, it may also copy what's
in the buffer.

### How much a read loads
A *load* is a read from the device into the buffer. A stream can't know where you'll go next, so it
goes by one rule: **loads that keep going mostly unread don't stay large.** After 16 in a row, they
halve, down to 64 bytes, and they double after one that you get halfway through. So filtering a file
in place, where each write takes the buffer away from the reader, wastes about 32 buffers' worth and
then little more. Changing the buffer's size starts the rule afresh.

The rule has three limits:
- Shrinking wins, even where smaller loads take more device calls. Writing at random and reading
  just after it, or patching scattered fields of records from last to first, can take 1 or 2% more
  calls. Patching a file of about one buffer backward, while rewriting its header, can take several
  times as many.
- It goes by where you've been, so bytes that you skip count as read. If you get halfway through
  one load in 16, or often jump to within two buffers of the last, loads stay large.
- It only saves bytes. Going back and forth between two places that the buffer doesn't hold together
  still costs a device call for each visit, and loads that have shrunk take a few calls to grow.
  To filter faster, read and write many lines at a time.

### Speed
bench/mix.stet times a mix of everyday work, with the default buffer. Build it with
`stet build bench/mix.stet -o tmp/mix`. These are best times on one x86-64 machine, where runs vary
by 20% or more, and they include the simulated devices' own work.

| Job | ms |
|-|-|
| Copy 256 MB a byte at a time | 550 |
| Split it into words, by peeking and pushing back | 1,000 |
| Read it by lines | 80 |
| Write it in pieces of 1 to 40 bytes, buffered or flushed by line | 175 or 330 |
| Append it in the same pieces, buffered or flushed by line | 300 or 500 |
| Copy it in transfers of 1 MB | 85 |
| Patch a million records, in order or scattered | 20 or 145 |
| Read a million records backward | 10 |
| Write a million chunks, and seek back to give each its length | 95 |
| Exchange a million lines over a pipe | 120 |
| Answer a million prompts | 50 |
| Push back half a million lines, and read each a byte at a time | 330 |
| Answer 4 million lines that wait on a pipe | 135 |
| Answer half a million of them a byte at a time | 470 |

bench/main.stet times each kind of call alone: `read_byte` takes about 0.6 ns, and `write_byte` 1.3.

## Working on the package
NOTES.md has the rules that must always hold, and the finer ones that this page leaves out. To check
a change, run `stet prove --thorough` and then `stet test --thorough --scripts`. If it touches a
claim or a call of the device, run slow/release_every_call.sh too.

| Where | What's there |
|-|-|
| seekbuf.stet and its parts | They have `Stream` and the `Device` trait, with a file for each kind of call. |
| window.stet, held_input.stet | These are the buffer, and the input that waits beside it. |
| read_ahead.stet | This is the rule on loads. |
| device_calls.stet | Every call that edits a device has to go through it. |
| model.stet, `*_view.stet`, proved.stet | They have the claims' terms, and the claims that take several calls. |
| tests/ | It has the tests, with a file for each subject. |
| test/, checks/ | The scripts in test/ try built programs, including those in checks/. |
| bench/ | It has the benchmarks. |

package.counts guides how the compiler lays out the code, and changes no answer. After editing the
code, renew it with this. It leaves out the jobs that read held input, which would slow the others.

```sh
stet build bench/mix.stet -o tmp/mix --profile --for-package -- tmp/mix for_counts
```
