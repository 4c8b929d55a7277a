// One buffer over a file, a pipe or a terminal, for any mix of reading, writing, seeking and
// pushing bytes back.

pub module

part device
