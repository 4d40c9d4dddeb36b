# Notes

## Open questions about the spec
None.

## Rules that must always hold
1. A call is skipped only when every value it would read matches the recording, including the
   values that its nested calls would read.
2. Skipping leaves exactly the same registers and memory as running, and a program that would
   fault still faults at the same place.
3. A call that touches a device, itself or through a nested call, is never reused.
4. A call that overflows the recording space is never reused.
5. A full tree prefers the most recently used calls, and never outgrows its bound.
6. A call that repeats one still in the tree is skipped.
7. A program does what was written. No branch leaves its subroutine, and a `Subroutine` never stands
   for one of another name.
8. A run never stops for a limit of cycles that I didn't set, and stops at one that I did set just
   where it would with nothing skipped.
9. Every figure in a report is exactly what happened, unless the report says that it's capped. Then
   none is more than the truth.

## Other rules
- A call is *used* when it's stored, and each time that it's reused. The calls inside a skipped call
  aren't used by that. Being kept isn't a use, and the order lasts from run to run.
- When a new call has no room, the tree keeps the most recently used calls, newest first, in up to
  half of its size. Each is measured as if it shared no inputs, and one that doesn't fit is passed
  over. If the new call still has no room, they all go. Making room costs no cycles.
- A match is skipped even at a loss.
- A device or an overflow spoils the call and those around it, never the subroutine.
- A call that's too large for the whole tree counts as overflowed, and evicts nothing.
- A call that both touches a device and overflows counts as having touched a device.
- A call that faults is never recorded. It counts in `calls`, and in none of the four outcomes.
- A store of the value that's already there is still an output.
