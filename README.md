# seekbuf
One buffer over a file, a pipe or a terminal, for any mix of reading, writing, seeking and pushing
bytes back. It comes with simulated devices, and works over any type that meets its `Device` trait.

Add it to a program with `stet add DIR local/seekbuf`, where DIR is this folder.

```stet
import local/seekbuf { Stream }
import local/seekbuf/simulated { File, Terminal }

fn main() {
  // Edit a file in place. The device gets one read and one write.
  var file = Stream.new(File.new("hello world"))
  var word = List<u8>()
  _ = file.read_until(' ', edit word)
  file.write("there")
  file.seek(0)
  file.write_byte('H')
  file.flush()
  Console.print(file.device().bytes.utf8_lossy())  // Hello there

  // Tie a screen to a keyboard, so that a prompt is shown before the input waits.
  var input = Stream.new(Terminal.new()).tie(Stream.new(Terminal.new(), flushing: :each_line))
  input.device().input.type_keys("y\n")
  input.device().output.write("Save? ")
  if input.read_byte() == 'y' {
    Console.print(input.device().output.device().screen.utf8_lossy())  // Save?
  }
}
```

**Flush a stream before you drop it,** or its unsaved bytes are lost. demo/main.stet is a longer
tour, which includes retrying a failed write.

## Calls
| Call | What it does |
|-|-|
| `Stream.new(device, capacity, flushing, mode)` | The buffer is 8,192 bytes by default, and 1 means unbuffered. `flushing` is `:when_full` or `:each_line`, and `mode` is `:overwrite` or `:append`. |
| `read_byte()`, `read(edit into)` | Read a byte, or fill a slice. They only stop short at the end of the input. |
| `read_some(edit into)` | Returns as soon as it has any bytes. |
| `read_until(delimiter, edit list, max_bytes)` | Appends a line or a record to a list. |
| `peek_byte()`, `peek(edit into)` | Look ahead, by any distance. |
| `unread_byte(byte)`, `unread(bytes)` | Push back any bytes, as many as you like. They never change the file. |
| `write_byte(byte)`, `write(bytes)`, `flush()` | Write at the position, or append, and save what's unsaved. |
| `unsaved_size()`, `discard_unsaved()` | Count the unsaved bytes, or give up on them. |
| `position()`, `seek(offset)`, `seek_by(distance)` | These never call the device. |
| `size()`, `seek_from_end(distance)` | These ask the device for its size. |
| `set_size(size)` | Cuts a file or adds zeros, at once. The position stays, and what was pushed back is forgotten. |
| `capacity()` | The buffer's size. |
| `set_capacity(capacity)` | Flushes, and then replaces the buffer with an empty one of that size. |
| `input.tie(output)`, `untie(input)` | Flush `input.device().output` before each read from the input's device. |
| `device()` | Lends the device, to look at or to change. |
| `into_parts()` | Ends a stream that has nothing unsaved, and returns `Parts { device, input, has_end }`. |

A transfer that's at least as large as the buffer goes directly to or from your memory. If the
device stops short, a remainder that's smaller than the buffer goes through the buffer.

A call fails with `Error { fault, transferred }`. It did its job for the first `transferred` bytes,
so to retry `write(bytes)`, write `bytes[error.transferred..]`. To retry `write_byte`, `flush` or
`set_capacity`, call it again. To retry `read_until`, pass the same list, and take `transferred` off
`max_bytes`. The retry counts only its own bytes, so it may return 0 with an unfinished last line in
the list.

A peek that fails reports no bytes, and may leave anything in your slice. The stream keeps what has
arrived, so you can wait for a large message by retrying: each try that fails costs about as much as
the bytes that are new. On a file, it may also copy what's in the buffer.

**If you drive a filter through two pipes, don't tie them.** Tied output that would block fails the
read, even when input is waiting. So once both pipes are full, you and the filter would each wait
for the other. Keep the two streams apart, and read whenever a write or a flush would block.

## How much a read loads
A stream can't know where you'll go next, so it goes by one rule: **loads that keep going mostly
unread don't stay large.** After 16 in a row, they halve, down to 64 bytes, and they double after
one that you get halfway through. So filtering a file in place, where each write takes the buffer
away from the reader, wastes about 32 buffers' worth and then little more.

The rule has limits:
- It goes by where you've been, so bytes that you skip count as read. If you get halfway through
  one load in 16, or often jump to within two buffers of the last, loads stay large.
- It only saves bytes. Going back and forth between two places that the buffer doesn't hold together
  still costs a device call for each visit, and loads that have shrunk take a few calls to grow.
  To filter faster, read and write many lines at a time.

## Changing the buffer's size
`set_capacity` takes any size that `Stream.new` does, and gives the old buffer's memory back. If
its flush fails, so does the change, and the buffer keeps its size. It makes no other device call.

The position, flushing by line, appending and any tie stay, and so does what's left to read. What
was read ahead from a file is loaded again. A pipe or a terminal can't give it again, so it waits
beside the new buffer, as pushed-back bytes do, and that memory is given back once you've read it.
Repeating a change doesn't cost more because much input is held.

## Keeping a log
With `mode: :append`, bytes go at the file's end as it is when they're saved, so they never replace
another writer's. On a pipe or a terminal it changes nothing. This log recovers from a full disk:

```stet
import local/seekbuf { Error, Stream }
import local/seekbuf/simulated { File }

// Adds all of a record, or none of it, though part may stay if the cut fails too. If the file has
// other writers, hold a lock around this.
fn add_record(edit log: Stream<File>, record: Str) {
  log.flush()  // Otherwise a failure would discard earlier records along with this one.
  size = log.size()
  {
    log.write(record)
    log.flush()
  } catch error {
    log.discard_unsaved()  // Otherwise set_size would try to save them first.
    log.set_size(size)
    fail error
  }
}

fn main() {
  var log = Stream.new(File { max_size: 6 }, mode: :append)
  for record in ["ok\n", "hello\n", "hi\n"] {
    add_record(edit log, record) catch Error { fault: :no_space, .. } { Log.line("no room") }
  }

  Console.print(log.device().bytes.utf8_lossy())  // ok and hi, with no "hel" between them
}
```

**A cut takes every byte past it, whoever wrote it.** Appending needs no lock, but cutting a shared
file does, and another stream that has buffered those bytes won't know that they've gone.

- Small writes share a device call, and a write isn't split between calls. If it doesn't fit with
  those that are waiting, they're saved first. When flushing by line, the text after a small write's
  last line break still waits.
- **If the device stops short, another writer's bytes may come in the middle of your write,** since
  the remainder is appended by a later call.
- The position starts at 0, and is only for reading. A write keeps it, and what was peeked at or
  pushed back. Unsaved bytes wait beside the buffer, up to as many as it holds.
- A read or a peek that needs the device first saves what's unsaved, and fails if that does. So does
  `set_size`. On a stream that doesn't append, unsaved bytes before the cut stay unsaved.

## Handing a pipe on
A stream reads ahead, and a pipe or a terminal won't give those bytes again. So `into_parts` gives
them back as `input`, after any that you pushed back. Push them back on the next stream:

```stet
import local/seekbuf { Parts, Stream }
import local/seekbuf/simulated { Pipe }

fn main() {
  var pipe = Pipe.new(), header = List<u8>(), body = List<u8>()
  pipe.send("header\nbody")
  pipe.close()
  var first = Stream.new(pipe)
  _ = first.read_until('\n', edit header)

  Parts { device, input, .. } = first.into_parts()
  var second = Stream.new(device)
  second.unread(input)
  _ = second.read_until('\n', edit body)
  Console.print(body.utf8_lossy())  // body
}
```

As after any push, the new stream's position starts below 0, by the size of `input`.

`has_end` says that an end of the input comes after those bytes: the stream came across it, and no
read has yet reported it by returning nothing. A closed pipe gives its end again, so the example
ignores it. **A terminal doesn't,** so treat `input` as the last bytes before that end.

A file still has its bytes, so it gives back none, and no end. A tied input follows the rule of its
own device, and `device.output` stays as it was, with any unsaved bytes.

## Devices
The module `simulated` has `File`, `Pipe` and `Terminal`. `Scripted` wraps any device, records its
calls, and makes the ones that you choose stop short or fail. For a device of your own, write the
four functions of the trait in device.stet. Its `view` is optional, and only for proofs. A file may
also have `write_at_end` and `set_file_size`. If it doesn't, a call that needs one fails with
`:unsupported`, "the device can't do that".

`device()` only lends the device, so `into_parts` is the one way to take it. Declare a pipe or a
terminal of your own as a `unique type`, as `Pipe` and `Terminal` are, or a caller could pass a copy
on by mistake. Reading from a lent device, or swapping another in, goes behind the stream's back:
the stream keeps the input that it holds.

## Speed
bench/mix.stet times a mix of everyday work, with the default buffer. Build it with
`stet build bench/mix.stet -o tmp/mix`. These are best times on one x86-64 machine, where runs vary
by 20% or more, and they include the simulated devices' own work.

| Job | ms |
|-|-|
| Copy 256 MB a byte at a time | 550 |
| Split it into words, by peeking and pushing back | 1,000 |
| Read it by lines | 80 |
| Write it in pieces of 1 to 40 bytes, buffered or flushed by line | 175 or 330 |
| Append it in the same pieces, buffered or flushed by line | 300 or 500 |
| Copy it in transfers of 1 MB | 85 |
| Patch a million records, in order or scattered | 20 or 145 |
| Read a million records backward | 10 |
| Write a million chunks, and seek back to give each its length | 95 |
| Exchange a million lines over a pipe | 120 |
| Answer a million prompts | 50 |

bench/main.stet times each kind of call alone: `read_byte` takes about 0.6 ns, and `write_byte` 1.3.

package.counts guides how the compiler lays out the code, and changes no answer. After editing the
code, renew it with `stet build bench/mix.stet -o tmp/mix --profile --for-package -- tmp/mix 1`.

## What's proved
These rules are proved for any size of buffer, even if any device call stops short or fails. Each
call's claims are beside its code, and those that take several calls are in proved.stet. They use
the terms of model.stet, which says what reading and writing mean with no buffer.
- **Reads** of every kind give the next bytes, once and in order, and move the position by as many,
  even if they fail. They see unsaved writes, and don't change what a file will hold. On a file or
  a pipe, none reports an end before the input's real one.
- **Writes** take exactly the bytes that they report, at a file's position, or at the end of the
  output or of a file that's appended to. So retrying until a write and a flush succeed puts each
  byte on the device once. `flush` succeeds exactly when it leaves nothing unsaved.
- **An appending stream** only ever adds to its file, except by `set_size`. Its writes keep the
  position and what's left to read. If another writer adds to a `File` between its calls, those
  bytes come before the unsaved ones, which are unchanged.
- **The sample's `add_record`,** on a scripted `File`, keeps every earlier byte of the log, saved or
  waiting, and adds none but the record's. If it succeeds, all of them are saved. If it fails, none
  of the record stays, unless the cut failed too.
- **`set_size`** leaves exactly the bytes before the cut, saved or not, and then zeros. Those are
  all that's left to read or save, and the position stays. If it fails, the stream has the same
  bytes as before. A bad size, a negative position or a pipe is refused, with no change at all.
- **`set_capacity`** keeps the position, what's been written and what's left to read, even if it
  fails, so retrying puts each byte on the device once. If it succeeds, nothing is unsaved, and the
  buffer is empty and of the new size. If it fails, some bytes are still unsaved, and the buffer
  keeps its size. With nothing to save, it leaves the device alone. On a tied input, it never
  changes the output.
- **Peeks** show the next bytes and leave them there. **Pushed-back bytes** are the next to be read,
  even if `discard_unsaved` follows the push, and never change the file.
- **`seek` and `seek_by`** succeed exactly when the device can seek and the offset is from 0 to
  2^56. They land there or change nothing. `size` and `seek_from_end` count the unsaved bytes.
- **The device is left alone** by `seek` and `seek_by`, and by a read or a peek of bytes that are in
  the buffer. That isn't proved of `read_until`.
- **A write to a pipe or a terminal** keeps all of the input, including what was read ahead.
- **Ending a stream** leaves the device as it is. On a pipe or a terminal, the bytes that you get
  back and then the device's are exactly those that were left to read, and a new stream that has
  them pushed back has the same bytes to read. A file gives back no bytes and no end.
- **When flushing by line,** a write that succeeds has saved everything up to its last line break.
- **Large transfers start directly.** If a write of a buffer's worth or more succeeds, the device
  was offered all of it straight from your memory. If a `read` needs that much from the device, and
  succeeds with some of it, the device was asked to put it all straight into your memory.
- **A tied input's** device is only read once all of the tied output is on its own device.
- **No index or sum can panic,** and every loop ends if the device's calls do.

Where the proofs stop:
- The rules about bytes and lines need a device that gives a `view` of what it holds, and proves the
  claims in device.stet. `File`, `Pipe` and `Terminal` do, even inside `Scripted` or a tie. If your
  own device doesn't, only the rules about positions, device calls and panics are proved for it.
  Nothing is claimed about a device's other fields, even those that its functions never change.
- They assume that nobody changes the device behind the stream's back, with two exceptions. Between
  calls, the far end may send more to an open `Pipe`, and another writer may add to a `File` that
  you append to. That writer's bytes may still land in the middle of one of your writes. Typing,
  receiving and closing between calls are only tested, as is adding to a file during a call.
- That a call doesn't fail for no reason is only partly proved, for positions from 0 to 2^59. On a
  scripted file or pipe, a read, peek, write, flush or `set_capacity` only fails if a transfer
  failed or stalled. `set_size` succeeds on a `File` that has room, if nothing is waiting to be
  appended. Other devices, `size`, `seek_from_end` and which fault a call gives are only tested.
- The rule on large transfers goes by the stream's own record of what it hands the device. That the
  record matches the device's calls is only tested.
- They say nothing of time or memory. **A buffer that memory can't hold stops the program,** in
  `Stream.new` or `set_capacity`, so limit any size that comes from your input.

## What's only tested
- Where a terminal's ends of input fall, that each is reported once, and its echo.
- Whether an ended stream on a pipe or a terminal says that it held an end.
- That a program can't move or copy a `Pipe` or a `Terminal` out of a stream (test/misuse.sh).
- That small reads and writes are buffered at all, and cost a device call or two for each buffer.
- That an appending write isn't split between device calls, and that a read saves before it asks.
- That `set_size` is one device call, and that a device with only four functions still works.
- That a program whose device holds a real file is released, with no proof from you
  (test/release.sh), even if it's scripted or on either side of a tie
  (slow/release_every_call.sh).
- How loads follow a reader who jumps, works backward or leaves them unread, and that `set_capacity`
  starts them afresh.
- That `set_capacity` makes only a flush's device calls, and gives memory back. test/idle_memory.sh
  keeps 2,000 streams open that each began with 1 MB, and they take about 4 MB in all.
- That filtering in place, changing the buffer's size for each line and retrying a large peek don't
  crawl, and that no small call costs more because much input is held (test/crawl.sh).
- That a stream on a pipe or a terminal sends its own output before it reads.

Random mixes of calls, with short transfers and failures, are also compared with a plain file, with
the two ends of a pipe and of a terminal, and with the screen of a tie. On a pipe or a terminal, some
end the stream midway, and check what the next reader gets. On a file, some set its size, and some
append while other writers get in before any device call. On each device, some keep changing the
buffer's size. test/full_load.sh runs the benchmark's jobs at full size, in about 1.2 GB. It
compares each byte of the files and screens that they write, and sums of what they read, with
answers from plain lists. It also hands on a pipe with 64 MB of held input, copies one while both
buffers change size, and cuts a file of that size after peeking at all of it.

## What's checked at run time
A stream panics if its device reports more bytes than it was asked to move, and `into_parts` does
if there are unsaved bytes. A stream may also panic once transfers take its position past 2^60.
