import seekbuf { Capacity, Device, Stream }
import seekbuf/simulated { File, Scripted }

pub fn open_file(contents: [u8], capacity: Capacity) -> Stream<Scripted<File>> {
  Stream.new(Scripted.new(File.new(contents)), capacity)
}

// Returns the next `size` bytes, or all that are left.
pub fn read_up_to<D: Device>(edit stream: Stream<D>, size: Size) -> List<u8> {
  var into = List.filled(size, u8(0))
  into.truncate(stream.read(edit into))
  into
}
