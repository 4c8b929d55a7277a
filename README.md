# seekbuf
One buffer over a file, a pipe or a terminal, for any mix of reading, writing, seeking and pushing
bytes back. It comes with simulated devices, and works over any type that meets its `Device` trait.

Add it to a program with `stet add DIR local/seekbuf`, where DIR is this folder.

```stet
import local/seekbuf { Stream }
import local/seekbuf/simulated { File, Terminal }

fn main() {
  // Edit a file in place. The device gets one read and one write.
  var file = Stream.new(File.new("hello world"))
  var word = List<u8>()
  _ = file.read_until(' ', edit word)
  file.write("there")
  file.seek(0)
  file.write_byte('H')
  file.flush()
  Console.print(file.device.bytes.utf8_lossy())  // Hello there

  // Tie a screen to a keyboard, so that a prompt is shown before the input waits.
  var input = Stream.new(Terminal.new()).tie(Stream.new(Terminal.new(), flushing: :each_line))
  input.device.input.type_keys("y\n")
  input.device.output.write("Save? ")
  if input.read_byte() == 'y' {
    Console.print(input.device.output.device.screen.utf8_lossy())  // Save?
  }
}
```

**Flush a stream before you drop it,** or its unsaved bytes are lost. demo/main.stet is a longer
tour, which includes retrying a failed write.

## Calls
| Call | What it does |
|-|-|
| `Stream.new(device, capacity, flushing)` | The buffer is 8,192 bytes by default, and 1 means unbuffered. `flushing` is `:when_full` or `:each_line`. |
| `read_byte()`, `read(edit into)` | Read a byte, or fill a slice. They only stop short at the end of the input. |
| `read_some(edit into)` | Returns as soon as it has any bytes. |
| `read_until(delimiter, edit list, max_bytes)` | Appends a line or a record to a list. |
| `peek_byte()`, `peek(edit into)` | Look ahead, by any distance. |
| `unread_byte(byte)`, `unread(bytes)` | Push back any bytes, as many as you like. They never change the file. |
| `write_byte(byte)`, `write(bytes)`, `flush()` | Write at the position, and save what's unsaved. |
| `unsaved_size()`, `discard_unsaved()` | Count the unsaved bytes, or give up on them. |
| `position()`, `seek(offset)`, `seek_by(distance)` | These never call the device. |
| `size()`, `seek_from_end(distance)` | These ask the device for its size. |
| `input.tie(output)`, `untie(input)` | Flush `input.device.output` before each read from the input's device. |
| `into_device()` | Ends a stream that has nothing unsaved. |

A transfer that's at least as large as the buffer goes directly to or from your memory.

A call fails with `Error { fault, transferred }`. It did its job for the first `transferred` bytes,
so to retry `write(bytes)`, write `bytes[error.transferred..]`. To retry `write_byte` or `flush`,
call it again.

## Devices
The module `simulated` has `File`, `Pipe` and `Terminal`. `Scripted` wraps any device, records its
calls, and makes the ones that you choose stop short or fail. For a device of your own, write the
four members of the trait in device.stet.

## Speed
bench/mix.stet times a mix of everyday work, with the default buffer. Build it with
`stet build bench/mix.stet -o tmp/mix`. These are best times on one x86-64 machine, where runs vary
by 20% or more, and they include the simulated devices' own work.

| Job | ms |
|-|-|
| Copy 256 MB a byte at a time | 550 |
| Split it into words, by peeking and pushing back | 1,000 |
| Read it by lines | 80 |
| Write it in pieces of 1 to 40 bytes, buffered or flushed by line | 175 or 330 |
| Copy it in transfers of 1 MB | 85 |
| Patch a million records, in order or scattered | 20 or 145 |
| Read a million records backward | 10 |
| Write a million chunks, and seek back to give each its length | 95 |
| Exchange a million lines over a pipe | 120 |
| Answer a million prompts | 50 |

bench/main.stet times each kind of call alone: `read_byte` takes about 0.6 ns, and `write_byte` 1.3.

package.counts guides how the compiler lays out the code, and changes no answer. After editing the
code, renew it with `stet build bench/mix.stet -o tmp/mix --profile --for-package -- tmp/mix 1`.

## What's proved
The proofs are for streams over the simulated file, and over a pipe that's tied to a terminal, with
a short transfer or a failure possible at any call (proved.stet).
- A tied input's device is only read while its output's `unsaved_size()` is 0, and `flush` succeeds
  exactly when it leaves that at 0.
- `seek` succeeds exactly when the device can seek and the offset is from 0 to 2^56. It lands on
  that offset, or changes nothing. Neither it nor `unread` changes the device or the buffer's bytes.
- `read` and `write` move the position by the count that they report, even if they fail, and a
  write that fails leaves at least one byte to retry. `unread` moves it back by as many bytes as
  it's given, and `peek` and `flush` don't move it.

## What's only tested
Which bytes are read and written is tested, and not proved. Random mixes of calls, with short
transfers and failures, are compared with a plain unbuffered file, and with the two ends of a pipe.
That covers retrying, peeking, pushing back and flushing by line. Examples test the number of device
calls, how loads follow a reader who jumps or works backward, direct transfers and the terminal. The
short copies and searches in short.stet are compared with plain ones.

Some indexes and sums are checked at run time. A stream panics if its device reports more bytes
than it was asked to move, and so does `into_device` if there are unsaved bytes.
