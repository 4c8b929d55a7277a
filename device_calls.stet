// Every call that edits a device is made here, whether it's a stream's or a wrapper's. One that's
// made anywhere else can stop an importer's release, as `may_change` explains.

import ./seekbuf { Device, Fault, Offset }

// Does nothing, but has to come before each call that edits a device. Otherwise Stet works out
// which parts of the device its callers leave alone, and an importer's release has to prove that.
// It can't if one of those parts is the host's, as an `io.File` is. slow/release_every_call.sh
// checks this.
inline fn may_change<D: Device>(edit device: D) {
  var nothing: D? = none
  if edit nothing is some(other) { swap(edit device, edit other) }
}

// The device's own functions, whose answers are passed on as they are.

pub inline fn read<D: Device>(edit device: D, at: Offset, edit into: [u8]) -> Size fails Fault {
  may_change(edit device)
  device.read(at, edit into)
}

pub inline fn write<D: Device>(edit device: D, at: Offset, bytes: [u8]) -> Size fails Fault {
  may_change(edit device)
  device.write(at, bytes)
}

pub inline fn size<D: Device>(edit device: D) -> Size fails Fault {
  may_change(edit device)
  device.size()
}

pub inline fn write_at_end<D: Device>(edit device: D, bytes: [u8]) -> Size fails Fault {
  may_change(edit device)
  device.write_at_end(bytes)
}

pub inline fn set_file_size<D: Device>(edit device: D, new_size: Size) fails Fault {
  may_change(edit device)
  device.set_file_size(new_size)
}

// A stream's transfers, which hold the device to its contract.

pub fn read_some<D: Device>(edit device: D, at: Offset, edit into: [u8]) -> Size fails Fault {
  claim if succeeds { result <= into.size }

  count = read(edit device, at, edit into)
  if count > into.size {
    panic("the device says that it read more than it was asked for")
  }

  count
}

pub fn write_some<D: Device>(edit device: D, at: Offset, bytes: [u8]) -> Size fails Fault {
  claim if succeeds { 0 < result <= bytes.size }

  checked_count(write(edit device, at, bytes), bytes.size)
}

pub fn append_some<D: Device>(edit device: D, bytes: [u8]) -> Size fails Fault {
  claim if succeeds { 0 < result <= bytes.size }

  checked_count(write_at_end(edit device, bytes), bytes.size)
}

inline fn checked_count(count: Size, given: Size) -> Size fails Fault {
  if count > given {
    panic("the device says that it wrote more than it was given")
  }

  if count == 0 { fail :stalled }  // Trying again could go on forever.
  count
}
