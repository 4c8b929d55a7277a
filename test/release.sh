#!/bin/sh
# Checks that programs whose device holds a real file are released, and then work.
set -eu
. test/real_file.sh

expect_released "$required" '' 'hello' <<'END'
fn main() {
  var file = Stream.new(open_disk())
  file.write("hello")
  file.flush()
}
END

expect_released "$required$optional" 'a\n' 'a\nb\n' <<'END'
fn main() {
  var log = Stream.new(open_disk(), mode: :append)
  log.write("b\nc")
  log.set_size(4)
}
END
