#!/bin/sh
# Checks that a program can't take the device from a stream, except with the input that it held.
set -eu

mkdir -p tmp
trap 'rm -f tmp/misuse.stet tmp/misuse.txt' EXIT

# Checks a function that's given a stream on a device of type $1, and whose body is $2.
compiles() {
  cat > tmp/misuse.stet <<END
import seekbuf { Stream }
import seekbuf/simulated { $1 }

fn device_of(take stream: Stream<$1>) -> $1 {
  $2
}

fn main() { _ = device_of(Stream.new($1.new())) }
END
  stet check tmp/misuse.stet > tmp/misuse.txt 2>&1
}

# The same, and expects the error $3.
refused() {
  if compiles "$1" "$2" || ! grep -q "error: $3" tmp/misuse.txt; then
    echo "expected $3 for a $1 from: $2"
    cat tmp/misuse.txt
    exit 1
  fi
}

for device in Pipe Terminal; do
  compiles $device 'stream.into_parts().device' || { cat tmp/misuse.txt; exit 1; }
  refused $device 'take stream.device' private-field
  refused $device 'stream.device' private-field
  refused $device 'Stream { device, .. } = take stream; device' private-field
  refused $device 'take stream.device()' move-from-part
  refused $device 'stream.device()' take-needed
done
