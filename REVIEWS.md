# Reviews

## 2027-01-09, of 9e469ee
**No bug found.**

### What I tried
All of it was from a separate project that added the package.
- 30,000 random programs, in 1.18 million runs, beside a new model in Python. They had devices, every
  kind of fault, and tiny limits, and between runs I changed registers, memory, marks and the
  protected range. Every result, word, fault, device use, count, cycle figure and profile agreed.
- Protected ranges at each end of memory, in a memory of no words and in one of 2^30. Ranges that
  are negative, past the end or as large as an Int were refused.
- fib on either side of the cap and of `max_depth`, with a `max_cycles` of the largest Int, and 2
  million deep with a profile (under 1 s).
- The text of build errors, and a profile's table with names that are empty, repeated, wide, or have
  control characters.
- 2 million different calls with strided inputs, in trees of 12 to 100 million entries (under 1 s).

### For the owner to decide
None of these breaks a rule. A run with no `max_cycles` gives no sign of the first two.
1. **A recursion that outgrows `recording_size` goes from instant to stuck.** A recursive edit
   distance of two 130-letter words takes 0.1 s. With 140 letters I stopped it after 2 minutes, even
   with a `tree_size` of 100 million. With a `recording_size` of 512 and a `tree_size` of 262,144, it
   takes 0.1 s. SPEC.md says that such calls aren't reused, but README.md's advice on this very
   example is only to enlarge the tree. Should it name `recording_size` too?
2. **The default tree has a like cliff, which README.md calls doing "badly".** With default options,
   that edit distance takes 0.1 s for 80 letters and 1.2 s for 90. With 100 I stopped it after 2
   minutes. That follows your rule that a kept call is measured as if it shared no inputs.
3. **The two mix-ups that README.md says aren't noticed give a wrong answer silently.** You settled
   both earlier. Where two builders each declare "f" first, one to square and one to double, running
   the doubling one on 10 on the other's core gives 100. A `Label` kept from a failed `define` jumps
   to whichever label was made in its turn in the next `define` of that subroutine.

### Noticed
- README.md says that unmarking takes time in proportion to the tree's size. It also grows with the
  inputs that calls share: for 63,000 entries it took 4 ms with 255 shared inputs, and 175 ms with
  30,000. Filling the tree took over ten times as long in each case.
- Making room takes time for each declared subroutine. 2 million misses in a tree of 12 entries took
  0.3 s with 2 subroutines, and 14 s with 100,000 more. In the default tree that's 0.5 s.
- In a copy, I planted wrong entry addresses and branch targets in `Builder.finish`, and wrong
  `executed_cycles` and `skipped_cycles`. All 221 claims were still proved.

## 2027-01-09, of 94fc541
**One minor bug, in the `Builder`.** I found none in running, skipping or profiling.

### Bug: after code is copied, another builder's label is accepted, and the jump goes elsewhere
```stet
var first = Builder.new(), second = Builder.new(), starts = List<Code>(), kept = List<Label>()
first.define(first.declare("f"), (edit code) => {
  starts.push(code)
  kept.push(code.label())
  code.place(kept[0])
})

g = second.declare("g")
second.define(g, (edit code) => {
  code = copy starts[0]
  own = code.label()
  code.jump(kept[0])  // This is f's label, which was made after the copy. g never places it.
  code.multiply(r0, r0, 100)
  code.place(own)
})
```
- **The right answer:** defining g fails. README.md says that a `Label` from another `Builder` is
  refused, and rule 7 that a program does what was written. Neither exception that you settled
  applies, since the names differ and the label isn't from a definition of g. Beginning with a copy
  of another's code is allowed, and tests/building.tests does it.
- **What it did:** g is accepted, and jumps to `own`, so g(9) gives 9. It does the same with f and g
  in one builder. Without the copy, or without `own`, it fails with "g uses another subroutine's
  label".
- It takes both a copied `Code` and a label kept outside its `define`, so few users will meet it.

### What I tried
All of it was from separate projects that added the package.
- Real programs with known answers: quicksort with many ties, n queens, Ackermann, Hanoi with a
  device, CRC-32, a knapsack, fib with a stack in memory, and a cellular automaton. They ran 600,000
  times beside an unmarked core, with recordings of up to 2,000 and trees of up to a million, while
  marks and the range changed. A third faulted, some just short of their last cycle. Every answer,
  word, fault, device output and sum of cycles agreed.
- 3,000 of those runs in a development build, a release and JavaScript, which all agreed. So did
  capped runs in JavaScript.
- README.md's first example and its three profiles, which print what it shows, the demo and the bench.
- Copying a core between runs, 20,000 copies in parallel, a core as another's device, arguments from
  the core's own registers and memory, and adding to a builder after `finish`.
- A million subroutines, with a profile's table, and a million labels in one (under 2 s in all).
- Reusing, profiling and protecting the last word of the largest memory that `Options` allows.

### For the owner to decide
Neither breaks a rule, and the answers are right.
1. **With a large `recording_size`, a deep recursion takes quadratic time.** A marked recursive sum of
   n words, with a `recording_size` of 2^20 and `max_depth` raised to suit, takes 0.1 s for 9,999
   words, 9 s for 100,000 and 31 s for 200,000. The last takes 4 ms unmarked, and 9 ms at the default
   `recording_size`. README.md's section on speed gives no hint of this. If it's to advise a larger
   `recording_size`, as the last review asks, should it give this cost too?
2. **Unmarking costs as much for a subroutine with no stored calls.** Unmarking 1,000 that were never
   called takes 0.8 s with a full default tree, and 22 s with a full tree of 2^20 entries, which took
   0.2 s to fill. README.md gives the cost of each. Someone who marks everything, profiles it and
   unmarks what didn't pay would meet the total.
