// What a window and its device hold between them. Only claims use this.

part of window

// Its kind is unknown unless the two are in step. So a claim that keeps the kind keeps them so.
pub spec fn Window.view(self, device: View) -> View {
  if not @is_in_step(device) { return View {} }
  if device.kind is :file {
    contents = @file_contents(device.contents)
    return View { kind: :file, contents, input: bytes_from(contents, @position()) }
  }

  View { kind: device.kind, contents: device.contents + @unsaved(), input: @ahead() + device.input }
}

spec fn Window.unsaved(self) -> [u8] { @bytes[@unsaved_start..@unsaved_end] }

spec fn Window.file_contents(self, saved: [u8]) -> [u8] {
  overwritten(saved, @start + @unsaved_start, @unsaved())
}

spec fn Window.is_in_step(self, device: View) -> Bool {
  match device.kind {
    :unknown => false
    :file => @mirrors(device.contents)
    else => @keeps_directions_apart()
  }
}

// Each valid byte is the file's, unless it's unsaved.
spec fn Window.mirrors(self, file: [u8]) -> Bool {
  every i in 0..@valid_end() {
    @unsaved_start <= i < @unsaved_end or (@start + i < file.size and file[@start + i] == @bytes[i])
  }
}

// On a pipe or a terminal, fast writes are only open while the window is empty or has unsaved
// output. Then it has no input for them to replace, and no fast read can take output for input.
spec fn Window.keeps_directions_apart(self) -> Bool {
  if @detour < 0 { return false }
  if @unsaved_size() == 0 { return @write_limit == 0 or @valid_end() == 0 }
  @cursor == @unsaved_end == @valid_end() and @read_limit == 0
}

// Whether two windows differ at most in their cursors and limits.
pub spec fn Window.holds_same_as(self, other: Window) -> Bool {
  @bytes == other.bytes
    and @start == other.start
    and @valid_end() == other.valid_end()
    and @unsaved_start == other.unsaved_start
    and @unsaved_end == other.unsaved_end
}

pub spec fn Window.has_fast_reads(self) -> Bool { @read_limit > 0 }

pub spec fn Window.has_fast_writes(self) -> Bool { @write_limit > 0 or @byte_limit > 0 }

pub spec fn Window.is_only_for_reading(self) -> Bool {
  @unsaved_size() == 0 and not @has_fast_writes()
}

// As it is after a slide.
pub spec fn Window.is_blank(self) -> Bool {
  @valid_end() == 0 and @detour == 0 and not @has_fast_writes()
}

// Whatever the device holds, these bytes were written at the position.
spec fn Window.has_stored(self, before: Window, bytes: [u8]) -> Bool {
  @position() == before.position() + bytes.size and every device: View {
    @view(device).has_written(before.view(device), before.position(), bytes)
  }
}

// Whether output can go at the cursor, on a pipe or a terminal.
pub spec fn Window.is_clear_for_output(self) -> Bool {
  @unsaved_size() > 0 or (@valid_end() == 0 and @detour == 0)
}

spec fn Window.differs_by_saving(self, before: Window) -> Bool {
  @bytes == before.bytes
    and (@start, @cursor, @detour) == (before.start, before.cursor, before.detour)
    and (@unsaved_end, @settled_end) == (before.unsaved_end, before.settled_end)
    and @unsaved_start >= before.unsaved_start
}

pub spec fn Window.has_saved_all_but(self, count: Int) -> Bool {
  @unsaved_size() == 0 or (@unsaved_size() <= count and @cursor == @unsaved_end)
}

pub spec fn Window.holds(self, at: Int, size: Int) -> Bool {
  @start <= at and at + size <= @start + @valid_end()
}

pub spec fn Window.has_bytes_of(self, other: Window) -> Bool { @bytes == other.bytes }
