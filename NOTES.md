# Notes

## Open questions about the spec
- **What does a cycle cost?** The spec asks for "net cycles saved" and gives no timings. The
  prices in README.md are invented. Recording is taken to be free, as hardware that watches beside
  the pipeline. Searching the tree and applying saved writes are charged, on misses too.
- **Should a match be skipped when skipping costs more than running?** The spec says that a
  complete match is skipped, so it is, and the net saving can be negative.
- **Is a subroutine banned once one of its calls touches a device or overflows?** The spec speaks
  of calls, so no: only that call and the calls around it are left unrecorded.
- **Should a run with no `max_cycles` be able to run out of cycles?** It can, because the skipped
  cycles are counted exactly, in an Int. The README's fib(86) faults after about 2,000 real cycles,
  and no option lets it finish. The alternative is to let it finish, and report cycles as a number
  of any size, or as "at least". `max_cycles` could also limit just the cycles that are really
  spent, but then a run would no longer stop where it would with nothing skipped.
- **Which calls should a full tree keep?** The spec only asks for a bound. The rule below drops the
  newest calls if they have yet to be reused, which a recursion is often about to do. So a larger
  tree can do far worse: fib(60) makes 233 calls with a `tree_size` of 9, 73 million with 12, and
  345 with 15. At the default size, the worst that was seen is five times the calls that a tree with
  room for them all needs. The alternative is to keep the calls most recently stored or reused.
- **Should two builders that declare the same name in the same place share that `Subroutine`?** They
  do, so a program can be built twice, with and without marks, and run by one set of them. But if
  the two give it different code, mixing them up isn't noticed. Nor is a `Label` that was kept from
  another definition of that same subroutine, such as one that failed. The alternative is a random
  id for each builder and definition, for which every user would have to grant the package a port.

## Rules that must always hold
1. A call is skipped only when every value it would read matches the recording, including the
   values that its nested calls would read.
2. Skipping leaves exactly the same registers and memory as running, and a program that would
   fault still faults at the same place.
3. A call that touches a device, itself or through a nested call, is never reused.
4. A call that overflows the recording space is never reused.
5. The tree of past calls never outgrows its bound.
6. A call that repeats one still in the tree is skipped, and the counts and cycles that I'm given
   are what really happened.
7. A program does what was written. No branch leaves its subroutine, and a `Subroutine` never stands
   for one of another name.

## Other rules
- A full tree is emptied, except for the calls that were reused since it was last full. Those may
  keep half of it, the costliest first and in the order they were stored if they tie. Each is
  measured as if it shared no inputs, and one that doesn't fit is passed over. If the new call still
  has no room, they go too. Making room costs no cycles.
- A call that's too large for the whole tree counts as overflowed, and evicts nothing.
- A call that both touches a device and overflows counts as having touched a device.
- A call that faults is never recorded. It counts in `calls`, and in none of the four outcomes.
- A store of the value that's already there is still an output.
