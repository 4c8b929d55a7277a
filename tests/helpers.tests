import random { Rng }
import seekbuf { Capacity, Device, Flushing, Stream }
import seekbuf/simulated { File, Outcome, Scripted }

pub fn open_file(
  contents: [u8],
  capacity: Capacity,
  flushing: Flushing = :when_full,
) -> Stream<Scripted<File>> {
  Stream.new(Scripted.new(File.new(contents)), capacity, flushing)
}

// Returns the next `size` bytes, or all that are left.
pub fn read_up_to<D: Device>(edit stream: Stream<D>, size: Size) -> List<u8> {
  var into = List.filled(size, u8(0))
  into.truncate(stream.read(edit into))
  into
}

// There are few different bytes, so that line breaks and repeats are common.
pub fn any_bytes(edit rng: Rng, size: Size) -> List<u8> {
  List.filled_by(size, _ => "abcde\n"[rng.below(6)])
}

pub fn any_outcomes(edit rng: Rng) -> List<Outcome> {
  List.filled_by(rng.below(8), _ => match rng.below(5) {
    0 => Outcome.fault(:io_error)
    1 => Outcome.fault(:would_block)
    2 => Outcome.normal
    else => Outcome.short(1 + rng.below(4))
  })
}
