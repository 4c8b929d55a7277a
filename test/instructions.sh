#!/bin/sh
# Checks how many instructions it takes to read held input. Unlike a time, a count doesn't vary from
# run to run. It does depend on the compiler, so after upgrading that, measure c2fdde6 again.
set -eu

if ! command -v valgrind > /dev/null || ! grep -qsw avx2 /proc/cpuinfo; then
  echo 'the counts need valgrind, on x86-64 with AVX2' > "${SKIP_FILE:-/dev/stderr}"
  exit 0
fi

stet build checks/instructions.stet -o tmp/instructions
status=0

# Each job may take 1% more than this many thousand, which it took at c2fdde6.
while read -r thousands job; do
  valgrind -q --tool=callgrind --callgrind-out-file=tmp/instructions.out tmp/instructions $job \
    > /dev/null
  count=$(sed -n 's/^summary: //p' tmp/instructions.out)
  echo "$job: $((count / 1000)) thousand, or $((count / thousands / 10))% of $thousands"
  if [ "$count" -gt $((thousands * 1010)) ]; then
    echo "$job: that's too many"
    status=1
  fi
done <<END
109074 read_pushed_back
52888 answer_waiting_lines
195412 answer_waiting_bytes
END

exit $status
