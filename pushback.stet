// Bytes that are read before those in the window. They can't go in the window itself, which has to
// match the file.

// The waiting bytes are bytes[first..], so there's usually room to add more in front of them.
pub type Pushback { bytes: List<u8> = [], first: Size = 0 } where first <= bytes.size

pub fn Pushback.new() -> Pushback { Pushback {} }

pub fn Pushback.size(self) -> Size { @bytes.size - @first }

pub fn Pushback.is_empty(self) -> Bool { @first == @bytes.size }

pub fn Pushback.waiting(self) -> [u8] { @bytes[@first..] }

pub fn Pushback.advance(edit self, count: Size) {
  require count <= @size()

  @first += count
}

pub fn Pushback.clear(edit self) { @first = @bytes.size }

pub fn Pushback.push_front(edit self, bytes: [u8]) {
  if @first < bytes.size {
    room = bytes.size + @size()  // Doubling keeps a long run of pushes linear.
    var grown = List.filled(room, u8(0))
    grown.extend(@bytes[@first..])
    (@bytes, @first) = (grown, room)
  }

  @bytes[@first - bytes.size..@first].copy_from(bytes)
  @first -= bytes.size
}

pub fn Pushback.push_back(edit self, bytes: [u8]) {
  if bytes.is_empty() { return }
  @bytes.remove_range(0, @first)
  @first = 0
  @bytes.extend(bytes)
}
