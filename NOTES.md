# Notes

## Open questions
- SPEC.md doesn't say what pushing back does to a file. We follow C's `ungetc`: the file never
  changes, the position moves back, and a seek forgets the bytes.
- SPEC.md says "one buffer", and gives no limit on pushing back. Bytes that differ from what the
  buffer holds wait in a side list, so that they can't spoil the buffer and there's no limit.

## Rules that must always hold
1. Any mix of reads, writes and seeks gives me the bytes and positions of an unbuffered file.
2. If a write fails and I retry from where it says it stopped, no byte is lost or repeated.
3. My prompt is on the device before the input that it's tied to waits.
4. Bytes that I peek at or push back are the next ones that I read, and never change the file.
5. A seek within the buffer costs no device call, and a large transfer bypasses the buffer.
6. When I flush by line, a line is on the device by the time its write returns.
7. Writing to a pipe or a terminal never loses input that was read ahead.
