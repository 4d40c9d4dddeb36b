# Reviews

## 2027-01-09, of 9e469ee
**No bug found.**

### What I tried
All of it was from a separate project that added the package.
- 30,000 random programs, in 1.18 million runs, beside a new model in Python. They had devices, every
  kind of fault, and tiny limits, and between runs I changed registers, memory, marks and the
  protected range. Every result, word, fault, device use, count, cycle figure and profile agreed.
- Protected ranges at each end of memory, in a memory of no words and in one of 2^30. Ranges that
  are negative, past the end or as large as an Int were refused.
- fib on either side of the cap and of `max_depth`, with a `max_cycles` of the largest Int, and 2
  million deep with a profile (under 1 s).
- The text of build errors, and a profile's table with names that are empty, repeated, wide, or have
  control characters.
- 2 million different calls with strided inputs, in trees of 12 to 100 million entries (under 1 s).

### For the owner to decide
None of these breaks a rule. A run with no `max_cycles` gives no sign of the first two.
1. **A recursion that outgrows `recording_size` goes from instant to stuck.** A recursive edit
   distance of two 130-letter words takes 0.1 s. With 140 letters I stopped it after 2 minutes, even
   with a `tree_size` of 100 million. With a `recording_size` of 512 and a `tree_size` of 262,144, it
   takes 0.1 s. SPEC.md says that such calls aren't reused, but README.md's advice on this very
   example is only to enlarge the tree. Should it name `recording_size` too?
2. **The default tree has a like cliff, which README.md calls doing "badly".** With default options,
   that edit distance takes 0.1 s for 80 letters and 1.2 s for 90. With 100 I stopped it after 2
   minutes. That follows your rule that a kept call is measured as if it shared no inputs.
3. **The two mix-ups that README.md says aren't noticed give a wrong answer silently.** You settled
   both earlier. Where two builders each declare "f" first, one to square and one to double, running
   the doubling one on 10 on the other's core gives 100. A `Label` kept from a failed `define` jumps
   to whichever label was made in its turn in the next `define` of that subroutine.

### Noticed
- README.md says that unmarking takes time in proportion to the tree's size. It also grows with the
  inputs that calls share: for 63,000 entries it took 4 ms with 255 shared inputs, and 175 ms with
  30,000. Filling the tree took over ten times as long in each case.
- Making room takes time for each declared subroutine. 2 million misses in a tree of 12 entries took
  0.3 s with 2 subroutines, and 14 s with 100,000 more. In the default tree that's 0.5 s.
- In a copy, I planted wrong entry addresses and branch targets in `Builder.finish`, and wrong
  `executed_cycles` and `skipped_cycles`. All 221 claims were still proved.
