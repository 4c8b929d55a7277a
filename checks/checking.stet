// How the programs in this folder fail. Each needs an optimized build, so the script of the same
// name in test/ builds and runs it.

pub data Problem { job: Text, what: Text }

pub fn check(job: Str, what: Str, is_right: Bool) {
  if not is_right { fail Problem { job, what } }
}
