# Notes

## Open questions about the spec
- Should a label be refused if it was made in one copy of a subroutine's own code, and is used in
  another? Going back to an earlier copy, and then making a label, can give one that equals a label
  made in between. Such copies have to keep working, so for now that isn't noticed.

## Rules that must always hold
1. A call is skipped only when every value it would read matches the recording, including the
   values that its nested calls would read.
2. Skipping leaves exactly the same registers and memory as running, and a program that would
   fault still faults at the same place.
3. A call that touches a device, itself or through a nested call, is never reused.
4. A call that overflows the recording space is never reused.
5. A full tree prefers the most recently used calls, and never outgrows its bound.
6. A call that repeats one still in the tree is skipped.
7. A program does what was written. No branch leaves its subroutine, a label never stands for one of
   another subroutine, and a `Subroutine` never stands for one of another name.
8. A run never stops for a limit of cycles that I didn't set, and stops at one that I did set just
   where it would with nothing skipped.
9. Every figure in a report is exactly what happened, unless the report says that it's capped. Then
   none is more than the truth.
10. Asking for a profile changes nothing else: no result, fault or figure, nor what the tree keeps.
11. A profile is exact, even in a capped run, and adds up: own cycles to the executed cycles, entries
    to what the tree holds, and a marked subroutine's reused calls and reasons to its calls.
12. However I change the marks, every run gives the same registers, memory, device traffic, faults
    and plain cycles.
13. No run changes a protected word.
14. On a core where I never set a range, protection changes no result, fault or figure.

## Other rules
- A call is *used* when it's stored, and each time that it's reused. The calls inside a skipped call
  aren't used by that. Being kept isn't a use, and the order lasts from run to run.
- When a new call has no room, the tree keeps the most recently used calls, newest first, in up to
  half of its size. Each is measured as if it shared no inputs, and one that doesn't fit is passed
  over. If the new call still has no room, they all go. Making room costs no cycles.
- A match is skipped even at a loss. One that would fault, at a limit or a protected word, has to
  run, since rule 2 comes before rule 6.
- Setting a range drops no stored call, and leaves their order of use alone. One that stores to a
  protected word can be reused again once that word isn't protected.
- A range of no words has to start from 0 to `memory_size`, and the core gives it back as it was set.
- A device or an overflow spoils the call and those around it, never the subroutine.
- A call that's too large for the whole tree counts as overflowed, and evicts nothing.
- A call that both touches a device and overflows counts as having touched a device.
- A call that faults is never recorded. It counts in `calls`, and in none of the four outcomes.
- A store of the value that's already there is still an output.
- A call has started, and so counts in a profile, once its `call` instruction has run, even if
  `max_cycles` then stops its first instruction. The call that `run` makes always starts. That's as in
  the report's counts.
- In a capped run, a subroutine's saving is an "at least" only if its own skipped cycles reach the
  largest Int.
