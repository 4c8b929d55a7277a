# Shared by the scripts that release a program whose device holds a real file.

package=$PWD
work=$(mktemp -d)
trap 'rm -rf "$work"' EXIT

required='
  fn is_seekable(self) -> Bool { true }

  fn read(edit self, at: Offset, edit into: [u8]) -> Size {
    @file.read_at(at, edit into) catch _ { fail Fault.io_error }
  }

  fn write(edit self, at: Offset, bytes: [u8]) -> Size {
    @file.write_at(at, bytes) catch _ { fail Fault.io_error }
    bytes.size
  }

  fn size(edit self) -> Size { @file.size() catch _ { fail Fault.io_error } }
'

optional='
  fn write_at_end(edit self, bytes: [u8]) -> Size { @write(@size(), bytes) }

  fn set_file_size(edit self, size: Size) { @file.resize(size) catch _ { fail Fault.io_error } }
'

# Releases the program on standard input, in a new project, with a device that has the functions $1.
# Run on a file that holds $2, it has to leave $3.
expect_released() {
  cd "$(mktemp -d "$work/XXXXXX")"
  stet new . tool empty > /dev/null
  stet add "$package" local/seekbuf > /dev/null
  cat > src/main.stet <<END
import io
import local/seekbuf { Device, Fault, Offset, Stream }
$(cat)

unique type Disk { file: io.File }

Disk is Device {$1}

fn open_disk() -> Disk { Disk { file: io.open_to_write("data.txt") } }
END
  stet needs src/main.stet --fix > /dev/null
  stet release
  printf "$2" > data.txt
  out/main
  printf "$3" | cmp - data.txt
}
