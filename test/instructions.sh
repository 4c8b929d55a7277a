#!/bin/sh
# Checks how many instructions it takes to read held input. Unlike a time, a count doesn't vary from
# run to run. It does depend on the compiler and on the whole program. So after changing either,
# copy this script, checks/ and bench/ to a checkout of c2fdde6, and take the counts that it prints.
set -eu

if ! command -v valgrind > /dev/null || ! grep -qsw avx2 /proc/cpuinfo; then
  echo 'the counts need valgrind, on x86-64 with AVX2' > "${SKIP_FILE:-/dev/stderr}"
  exit 0
fi

stet build checks/instructions.stet -o tmp/instructions
status=0

# Each job may take 1% more than this many thousand, which it took at c2fdde6.
while read -r thousands job; do
  valgrind -q --tool=callgrind --callgrind-out-file=tmp/instructions.out tmp/instructions $job \
    > /dev/null
  count=$(sed -n 's/^summary: //p' tmp/instructions.out)
  echo "$job: $((count / 1000)) thousand, or $((count / thousands / 10))% of $thousands"
  if [ "$count" -gt $((thousands * 1010)) ]; then
    echo "$job: that's too many"
    status=1
  fi
done <<END
109173 read_pushed_back
51124 answer_waiting_lines
204992 answer_waiting_bytes
122931 pushed_back read_byte
24781 pushed_back read
11261 pushed_back read_some
3121 pushed_back read_until
169731 pushed_back peek_byte
32841 pushed_back peek
123088 peeked read_byte
24938 peeked read
11418 peeked read_some
3279 peeked read_until
169888 peeked peek_byte
32998 peeked peek
123109 write_came read_byte
24959 write_came read
11439 write_came read_some
3300 write_came read_until
169909 write_came peek_byte
33019 write_came peek
123219 output_blocked read_byte
25069 output_blocked read
11549 output_blocked read_some
3410 output_blocked read_until
170019 output_blocked peek_byte
33129 output_blocked peek
128560 buffer_changed read_byte
26250 buffer_changed read
12730 buffer_changed read_some
3991 buffer_changed read_until
175360 buffer_changed peek_byte
34310 buffer_changed peek
END

exit $status
