# Notes

## Open questions about the spec
- **What does a cycle cost?** The spec asks for "net cycles saved" and gives no timings. The
  prices in README.md are invented. Recording is taken to be free, as hardware that watches beside
  the pipeline. Searching the tree and applying saved writes are charged, on misses too.
- **Should a match be skipped when skipping costs more than running?** The spec says that a
  complete match is skipped, so it is, and the net saving can be negative.
- **Is a subroutine banned once one of its calls touches a device or overflows?** The spec speaks
  of calls, so no: only that call and the calls around it are left unrecorded.

## Rules that must always hold
1. A call is skipped only when every value it would read matches the recording, including the
   values that its nested calls would read.
2. Skipping leaves exactly the same registers and memory as running, and a program that would
   fault still faults at the same place.
3. A call that touches a device, itself or through a nested call, is never reused.
4. A call that overflows the recording space is never reused.
5. The tree of past calls never outgrows its bound.
6. A call that repeats one still in the tree is skipped, and the counts and cycles that I'm given
   are what really happened.

## Other rules
- A full tree is emptied, except for the calls that were reused since it was last full. Those may
  keep half of it, the costliest first and in the order they were stored if they tie. Each is
  measured as if it shared no inputs, and one that doesn't fit is passed over. If the new call still
  has no room, they go too. Making room costs no cycles.
- A call that's too large for the whole tree counts as overflowed, and evicts nothing.
- A call that both touches a device and overflows counts as having touched a device.
- A call that faults is never recorded. It counts in `calls`, and in none of the four outcomes.
- A store of the value that's already there is still an output.
