import ./tests/helpers { read_once }

test "a file is read up to its end" {
  var file = File.new("abcde")
  expect read_once(edit file, 1, 2) == "bc"
  expect read_once(edit file, 3, 9) == "de"
  expect read_once(edit file, 5, 9) == ""
  expect read_once(edit file, 99, 9) == ""
}

test "a write replaces bytes, extends the file and fills a gap with zeros" {
  var file = File.new("abc")
  expect file.write(2, "XY") == 2
  expect file.write(6, "Z") == 1
  expect file.bytes == "abXY\0\0Z" and file.size() == 7
}

test "a full disk takes what fits, and then fails" {
  var file = File { max_size: 3 }
  expect file.write(1, "abcd") == 2
  expect file.write(3, "cd") fails :no_space
  expect file.write(1 << 56, "cd") fails :no_space
  expect file.bytes == "\0ab"
}

test "an append goes at the end, and takes what fits" {
  var file = File { bytes: copy "ab".bytes, max_size: 5 }
  expect file.write_at_end("c") == 1
  expect file.write_at_end("def") == 2
  expect file.write_at_end("f") fails :no_space
  expect file.bytes == "abcde"
}

test "a file is cut, or grows by zeros as far as its disk has room" {
  var file = File { bytes: copy "abcdef".bytes, max_size: 4 }
  file.set_file_size(5)
  expect file.bytes == "abcde"
  file.set_file_size(2)
  expect file.set_file_size(each(5, 1 << 56)) fails :no_space
  expect file.bytes == "ab"
  file.set_file_size(4)
  expect file.bytes == "ab\0\0"
}

test "a scripted device follows its plan, and records every call" {
  var device = Scripted.new(File.new())
  device.plan_next([:short(2), :fault(:interrupted), :normal, :short(1)])
  expect device.write(0, "abcd") == 2
  expect device.write(2, "cd") fails :interrupted
  expect device.write(2, "cd") == 2
  expect read_once(edit device, 1, 3) == "b"
  expect device.size() == 4
  expect device.calls == [:write(0, 4), :write(2, 2), :write(2, 2), :read(1, 3), :size]
}

test "a scripted device records appends and sizes, and can fail them or stop an append short" {
  var device = Scripted.new(File.new("a"))
  device.plan_next([:short(2), :fault(:interrupted), :fault(:io_error), :short(1)])
  expect device.write_at_end("bcd") == 2
  expect device.write_at_end("d") fails :interrupted
  expect device.set_file_size(0) fails :io_error
  device.set_file_size(2)
  expect device.inner.bytes == "ab"
  expect device.calls == [:append(3), :append(1), :set_size(0), :set_size(2)]
}

test "a pipe blocks when it's empty or full, and ends when it's closed" {
  var pipe = Pipe.new(3)
  expect read_once(edit pipe, 0, 4) fails :would_block
  expect pipe.write(0, "abcd") == 3
  expect pipe.write(0, "d") fails :would_block
  expect pipe.receive() == "abc"
  pipe.send("xyz")
  pipe.close()
  expect pipe.write(0, "d") fails :closed
  expect pipe.size() fails :not_seekable
  expect read_once(edit pipe, 0, 2) == "xy"
  expect read_once(edit pipe, 0, 2) == "z"
  expect read_once(edit pipe, 0, 2) == ""
}

test "a terminal gives and echoes one finished line at a time" {
  var terminal = Terminal.new()
  terminal.type_keys("one\ntwo")
  expect read_once(edit terminal, 0, 3) == "one"
  expect read_once(edit terminal, 0, 9) == "\n"
  expect read_once(edit terminal, 0, 9) fails :would_block
  expect terminal.write(0, "> ") == 2
  terminal.type_keys([end_key, end_key])
  expect read_once(edit terminal, 0, 9) == "two"
  expect read_once(edit terminal, 0, 9) == ""
  expect read_once(edit terminal, 0, 9) fails :would_block
  expect terminal.screen == "one\n> two"
  expect terminal.size() fails :not_seekable
}
