# Notes

## Rules that must always hold
1. A call is skipped only when every value it would read matches the recording, including the
   values that its nested calls would read.
2. Whatever is skipped, and however I change the marks, a run gives exactly the registers, memory,
   device traffic, faults and plain cycles that it would with nothing skipped. So it faults, or stops
   at a limit of cycles, at the same place. It never stops for a limit of cycles that I didn't set.
3. A call that touches a device or overflows the recording space, itself or through a nested call,
   is never reused.
4. A call that repeats one still in the tree is skipped, even at a loss. Only one that would fault,
   at a limit or a protected word, has to run, since rule 2 comes first.
5. A full tree prefers the most recently used calls, and never outgrows its bound.
6. A program does what was written. No branch leaves its subroutine, a label never stands for one of
   another subroutine, and a `Subroutine` never stands for one of another name.
7. Every figure in a report is exactly what happened, unless the report says that it's capped. Then
   none is more than the truth.
8. A profile is exact, even in a capped run, and adds up: own cycles to the executed cycles, entries
   to what the tree holds, and a marked subroutine's reused calls and reasons to its calls. Asking
   for one changes nothing else: no result, fault or figure, nor what the tree keeps.
9. No run changes a protected word.

## Other rules
- The calls inside a skipped call aren't *used* by that. Nor is a call used by being kept, or by a
  change of the protected range. The order of use lasts from run to run.
- A full tree chooses what to keep newest first, and passes over a call that doesn't fit. If the new
  call still has no room, they all go. Making room costs no cycles.
- A call that's too large for the whole tree evicts nothing.
- A device or an overflow spoils only the calls under way, and never their subroutines' later calls.
- A call that both touches a device and overflows counts as having touched a device.
- A call that faults counts in `calls`, and in none of the four outcomes.
- A call has started, and so counts in a report and a profile, once its `call` instruction has run,
  even if `max_cycles` then stops its first instruction. The call that `run` makes always starts.
- A store of the value that's already there is still an output.
- A stored call that stores to a protected word can be reused again once that word isn't protected.
- A range of no words has to start from 0 to `memory_size`, and the core gives it back as it was set.
- In a capped run, a subroutine's saving is an "at least" only if its own skipped cycles reach the
  largest Int.
