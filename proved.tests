// The sample in README.md that adds a record to a log.

import ./tests/helpers { open_log }

const readme: Str = embed "README.md"
const proofs: Str = embed "proved.stet"

// Leaves out its heading and its claims.
fn lines_of_add_record(source: Str) -> List<Text> {
  start = source.find_bytes("fn add_record") else panic("the function is missing")
  (function, _) = source[start..].cut_text("\n}\n")
  lines = function.lines().filter(line => not line.is_empty())
  last_claim = lines.find_last_where(line => line.starts_with("  claim")) else 0
  lines[last_claim + 1..].map(line => Text(line))
}

test "the sample is the function that's tested here" {
  expect lines_of_add_record(readme) == lines_of_add_record(proofs)
}

test "a record goes after what was unsaved" {
  var log = open_log("a\n")
  log.write("start\n")
  add_record(edit log, "hello\n")
  expect log.device().inner.bytes == "a\nstart\nhello\n"
}

test "whichever call is interrupted, what was unsaved is saved or still waiting" {
  var trial = open_log("a\n"), log = open_log("a\n")
  trial.write("start\n")
  add_record(edit trial, "hello\n")
  calls_before = each(0..trial.device().calls.size)

  log.write("start\n")
  log.device().plan_next(List.filled(calls_before, Outcome.normal) + [:fault(:interrupted)])
  expect add_record(edit log, "hello\n") fails Error { fault: :interrupted, .. }
  log.flush()
  expect log.device().inner.bytes == "a\nstart\n"
}

test "a full disk leaves the rest of what was unsaved waiting" {
  var log = open_log("a\n")
  log.device().inner.max_size = 5
  log.write("start\n")
  expect add_record(edit log, "hello\n") fails Error { fault: :no_space, .. }
  expect log.device().inner.bytes == "a\nsta" and log.unsaved_size() == 3
  log.device().inner.max_size = 100
  log.flush()
  expect log.device().inner.bytes == "a\nstart\n"
}

test "if the cut fails too, part of the record stays, and nothing is unsaved" {
  var log = open_log("a\n")
  log.device().inner.max_size = 5
  log.device().plan_next([:normal, :normal, :normal, :fault(:io_error)])
  expect add_record(edit log, "hello\n") fails Error { fault: :io_error, .. }
  expect log.device().calls.last() == :set_size(2)
  expect log.device().inner.bytes == "a\nhel" and log.unsaved_size() == 0
}
