// A generic function is proved for the types that it's called with, so this file calls the claimed
// ones on each simulated device. A Scripted device may stop short or fail at any call.

import ./seekbuf { Device, Error, Stream, Tied }
import ./simulated { File, Pipe, Scripted, Terminal }

fn exercise<D: Device>(edit stream: Stream<D>, position: Int, edit bytes: [u8]) fails Error {
  _ = stream.peek(edit bytes)
  _ = stream.read(edit bytes)
  stream.unread(bytes)
  stream.write(bytes)
  stream.flush()
  stream.seek(position)
}

pub fn on_file(edit stream: Stream<Scripted<File>>, position: Int, edit bytes: [u8]) fails Error {
  exercise(edit stream, position, edit bytes)
}

pub fn on_pipe_tied_to_terminal(
  edit stream: Stream<Tied<Scripted<Pipe>, Scripted<Terminal>>>,
  position: Int,
  edit bytes: [u8],
) fails Error {
  exercise(edit stream, position, edit bytes)
}
