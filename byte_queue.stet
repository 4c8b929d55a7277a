// Bytes that wait their turn, in one piece of memory. They can be added at either end.

// The waiting bytes are bytes[first..], so there's usually room to add more in front of them.
pub type ByteQueue { bytes: List<u8> = [], first: Size = 0 } where first <= bytes.size

pub fn ByteQueue.new() -> ByteQueue { ByteQueue {} }

pub fn ByteQueue.of(take bytes: List<u8>) -> ByteQueue { ByteQueue { bytes } }

pub fn ByteQueue.size(self) -> Size { @bytes.size - @first }

pub fn ByteQueue.is_empty(self) -> Bool { @first == @bytes.size }

// Whether more of its memory is in front of the waiting bytes than they take themselves.
pub fn ByteQueue.is_mostly_spent(self) -> Bool { @first > @size() }

pub fn ByteQueue.waiting(self) -> [u8] { @bytes[@first..] }

pub fn ByteQueue.advance(edit self, count: Size) {
  require count <= @size()
  claim @waiting() == (old self).waiting()[count..]
  claim @size() == old @size() - count

  @first += count
}

// Fills as much of `into` as the queue can, and returns how much.
pub fn ByteQueue.pop_into(edit self, edit into: [u8]) -> Size {
  claim result == min(into.size, old @size())
  claim (old self).waiting() == into[..result] + @waiting()

  count = min(into.size, @size())
  into[..count].copy_from(@bytes[@first..@first + count])
  @first += count
  count
}

pub fn ByteQueue.drop_last(edit self, count: Size) {
  require count <= @size()
  claim @waiting() == (old self).waiting()[..old @size() - count]

  @bytes.truncate(@bytes.size - count)
}

pub fn ByteQueue.clear(edit self) { @first = @bytes.size }

pub fn ByteQueue.push_front(edit self, bytes: [u8]) {
  claim @waiting() == bytes + (old self).waiting()

  if @first < bytes.size {
    // Growing by half keeps a long run of pushes linear. Any more would leave it mostly spent.
    room = bytes.size + @size() / 2
    var grown = List.filled(room, u8(0))
    grown.extend(@bytes[@first..])
    (@bytes, @first) = (grown, room)
  }

  @bytes[@first - bytes.size..@first].copy_from(bytes)
  @first -= bytes.size
}

pub fn ByteQueue.push_back(edit self, bytes: [u8]) {
  claim @waiting() == (old self).waiting() + bytes
  claim @size() == old @size() + bytes.size

  if bytes.is_empty() { return }
  if @is_empty() {
    @first = 0
    @bytes.clear()
  } else if @first >= @size() {
    // Moving no more bytes than were used up keeps a long backlog linear.
    first = replace(edit @first, 0)
    @bytes.remove_range(0, first)
  }

  @bytes.extend(bytes)
}
