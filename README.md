# recall
recall is a Stet package that simulates a 32-bit processor which remembers answers. Many programs
repeat expensive calls without their authors noticing. You can use this processor to run such a
program with the repeats skipped, and to see which of its subroutines are worth remembering.

You choose which subroutines are *marked*. While one runs, the core records the registers and memory
that it reads, in order, and what it leaves written. It keeps those in a bounded tree. A later call
follows the tree, checking the current values. On a complete match the call is skipped and the saved
writes are applied, which leaves the same registers and memory as running it would.

## Running a program
You build a program with a `Builder`, give it to a `Core`, and run one of its subroutines. This
example marks a recursive fib, so that each different call runs only once. Make a project for it:

```sh
stet new fib tool empty
cd fib
stet add PATH_TO_THIS_FOLDER cpu/recall
```

Put this in src/main.stet, and run it with `stet run`.

```stet
import cpu/recall { Builder, Core }
import cpu/recall/registers { r0, t0, t1 }

fn main() {
  var builder = Builder.new()
  fib = builder.declare("fib", marked: true)
  builder.define(fib, (edit code) => {
    done = code.label()
    code.branch(r0, :less, 2, done)
    code.move(t0, r0)
    code.subtract(r0, t0, 1)
    code.call(fib)
    code.move(t1, r0)
    code.subtract(r0, t0, 2)
    code.call(fib)
    code.add(r0, r0, t1)
    code.place(done)
  })

  var core = Core.new(builder.finish())
  report = core.run(fib, [40])
  Console.print("fib(40) = {report.result}, with {report.counts(fib).reused} calls reused")
  Console.print("{report.cycles()} cycles, a net saving of {report.net_cycles_saved()}")
}
```
```text
fib(40) = 102334155, with 38 calls reused
629 cycles, a net saving of 2483701474
```

demo/main.stet is a longer example, with memory and devices. Build it with
`stet build demo/main.stet -o tmp/demo`, and run `tmp/demo`.

## Building a program
`builder.declare` names a subroutine, so that code can call it before it's defined. `builder.define`
passes your function a `Code` to add instructions to, and `builder.finish` returns the program. A
mistake makes `define` or `finish` fail with a `BuildError`, such as "f places a label twice". A
`define` that fails leaves the builder as it was.

A program has these to work with:
- **r0 to r15** are shared by all calls. `run` puts its arguments in r0, r1 and so on, and reports r0.
  It panics if it's given more than 16.
- **t0 to t7** belong to one call. They start at 0, survive nested calls and are never recorded.
  Prefer them to a stack in memory, whose pointer would be an input that differs at each depth.
- **Memory** is an array of words. Code and return addresses are kept apart from it.
- **Devices** are a value of yours that meets the trait in devices.stet. Pass it to
  `core.run_with(edit my_devices, subroutine)`.
- Registers, memory and the tree last from run to run. You may change `core.registers()` and
  `core.memory()` in between, and needn't tell the tree.

In these methods of `Code`, `x` is a register or a constant.

| Instruction | Cycles |
|-|-:|
| `move(to, x)` | 1 |
| `add(to, left, x)`, `subtract`, `bit_and`, `bit_or`, `bit_xor`, `shift_left`, `shift_right`, `shift_right_signed` | 1 |
| `multiply(to, left, x)` | 3 |
| `divide(to, left, x)`, `remainder` | 20 |
| `load(to, x, offset = 0)`, `store(from, x, offset = 0)` | 1 |
| `branch(left, condition, x, label)`, `jump(label)` | 1 |
| `call(subroutine)`, and `leave()`, which is added at the end of every subroutine | 2 |
| `input(to, x)`, `output(from, x)`, on channel x | 10 |

Arithmetic is unsigned and wraps. The conditions are `:equal`, `:not_equal`, `:less`, `:at_most`,
`:greater`, `:at_least`, `:signed_less` and `:signed_at_least`.

### Limits on labels, copied code and other builders
**Use a `Label` only in the definition that made it.** `code.label()` makes one, and `code.place`
makes it stand for the next instruction. `define` refuses another subroutine's label, but a label that
was kept from another definition of the same subroutine isn't noticed.

**Code that's copied from another subroutine can't have labels,** whether they were made before the
copy or after. A definition may begin with such a copy. If it has a label, and no other mistake,
`define` fails with `:copied_labels`: "g has labels in code copied from another subroutine". To share
code that branches, write a function that adds it to each `Code`.

**If you go back to a copy of a subroutine's own code, drop the labels that you made since.** Such a
copy may have labels, but using one that was made after it isn't always noticed.

**Use a `Subroutine` only with the builder that declared it.** A `Subroutine` or a `Label` from another
`Builder` is refused: `define` fails, and `run`, `counts`, `figures`, `is_marked` and `set_marked`
panic. But a subroutine is known by its name and its place in the order of declaring, so two builders
that agree on both accept each other's.

## Reports and faults
`report.counts(subroutine)` and `report.total()` say how many marked `calls` a run made, and how
many were `reused`, `recorded`, `touched_device` or `overflowed`. The last two kinds are never
reused, and nor are the calls around one that touches a device or overflows `recording_size`.

The net saving is the cycles that the skipped calls would have taken, less the overhead: 1 cycle
for each marked call, 1 for each input compared and 1 for each output applied. Recording is free. A
negative saving shows a mark that isn't worth having.

`run` fails with a `Fault` on a bad address, a store to a protected word, a division by zero, a
missing device, or on passing `max_depth` or `max_cycles`. It stops just where it would with nothing
skipped, so skipped cycles count toward `max_cycles`. That's an argument of `run`. Without it a run
never runs out of cycles, however much it skips, so set it for a program that might never end.

A run with no limit can skip more cycles than an Int holds, as the example above does from fib(86).
`report.is_capped` says whether the true plain cycles were more than the largest Int. If so,
`plain_cycles` and any `skipped_cycles` that don't fit are the largest Int, which means "at least",
and a net saving from them is an "at least" too. Each figure that fits is exact. So, always, are the
counts of calls, the overhead, and `cycles()`, which is the overhead plus the `executed_cycles` of
the instructions that really ran.

## Sizes and limits
To change any of these, pass `Core.new` some `Options`.

| Field of `Options` | Default | Limits |
|-|-:|-|
| `memory_size` | 65,536 | Words of memory. Each takes 8 bytes of the host's. |
| `max_depth` | 10,000 | Calls under way |
| `recording_size` | 256 | Different shared registers and words that a recorded call touches |
| `tree_size` | 65,536 | Entries: one for each call, each output, and each input after those that it shares with an earlier call |

A full tree keeps the calls that were most recently stored or reused, in up to half of its size. A
tree whose half can't hold what a recursion is about to repeat will do badly, as fib will with fewer
than 12 entries. Each call is measured as if it shared no inputs, so calls that read a lot need a
large tree.

### Choosing the sizes for a recursion
**A recursion that outgrows either `recording_size` or `tree_size` may in effect never finish,** since
it goes back to repeating its calls. Raising one doesn't make up for the other. A recursive edit
distance of two 140-letter words is stuck at the defaults, and still is with a `tree_size` of 100
million. With these options it takes about 0.05 s:

```stet
var core = Core.new(builder.finish(), Options { recording_size: 512, tree_size: 1_048_576 })
```

To see which size is short, profile a smaller run, and enlarge its input a little at a time until one
of these signs shows. Raise that size and go on, since the other may be short too.
- **`recording_size`:** the report's counts have calls that `overflowed`. A call touches all that its
  nested calls do, so the outermost overflow first. A call that's too large for the whole tree counts
  there too, but that can't happen if `tree_size` is more than twice `recording_size`.
- **`tree_size`:** the profile has calls that were `evicted`, and the counts' `recorded` is more than
  the number of different calls, or falls when you try a larger tree. Evictions alone do no harm if
  those calls aren't needed again.

Two words of n letters, with none in common, make (n + 1)² different calls:

| Letters | `recording_size` | `tree_size` | Different calls | `recorded` | `overflowed` | `evicted` | What's short |
|-:|-:|-:|-:|-:|-:|-:|-|
| 80 | 256 | 65,536 | 6,561 | 6,561 | 0 | 6,155 | Neither |
| 85 | 256 | 65,536 | 7,396 | 42,806 | 0 | 42,373 | `tree_size` |
| 85 | 256 | 1,048,576 | 7,396 | 7,396 | 0 | 0 | Neither |
| 130 | 256 | 1,048,576 | 17,161 | 17,140 | 119 | 13,393 | `recording_size` |
| 140 | 512 | 1,048,576 | 19,881 | 19,881 | 0 | 16,241 | Neither |

**A large `recording_size` has a price: a deep recursion can take quadratic time,** since each level
records all that the levels below it touched. A marked recursive sum of 100,000 words took 19 s with
a `recording_size` of 1,048,576, and 0.03 s with the default. So raise it only as far as you need.

## Protecting a table
A core has one protected range of memory, which has no words at first. A store to it stops the run,
even if the word already has that value. Here `poke` stores r1 at address r0:

```stet
core.set_protected(100, 4)  // The 4 words from address 100.
_ = core.run(poke, [100, 7]) catch fault { Console.print("{fault}") }
```
```text
address 100 is protected, at instruction 0 of poke
```

The fault's reason is `:protected_address(100)`. As with a bad address, the store changes nothing and
costs no cycles, what came before it stays done, and the core can run again. If `max_cycles` doesn't
allow for the store, the run is out of cycles instead.

- `core.set_protected(first, size)` replaces the range, for that core alone, and it lasts from run to
  run. A size of 0 protects nothing. It panics if the range doesn't lie within memory.
- `core.protected()` gives the range, as an `AddressRange { first, size }`.
- Loads are as before, and calls that only read the table are still reused. You can still change its
  words through `core.memory()`.
- Setting a range drops no stored call. One that stores to a protected word isn't skipped: it runs,
  and fails at that store.

## Finding what's worth marking
demo/marking.stet is this walk through as a program. It starts with nothing marked. `sweep` counts to
10,000 in r4, and calls `scale` on 16 different numbers:

```stet
builder.define(scale, (edit code) => {
  code.move(t7, r4)
  code.multiply(r4, r0, 1000)
  code.divide(r0, r4, 7)
  code.move(r4, t7)
})
```

**1. Profile it.** Pass `profiled: true` to `run` or `run_with`. After a fault, the profile is in
`fault.report`.

```stet
report = core.run(sweep, profiled: true)
if report.profile is some(profile) { Console.print("{profile}") }
```
```text
subroutine  marked   calls      own  inclusive  reused  net saving  entries  evicted  nothing stored  limit  differed  at
sweep       no           1   50,003    320,003       0           0        0        0               0      0         0
scale       no      10,000  270,000    270,000       0           0        0        0               0      0         0
```

**2. Mark what's costly.** Look for many inclusive cycles, spread over many calls that might repeat.
`sweep` is only called once, so try `scale`. There's no need to rebuild: call
`core.set_marked(scale, true)`, and profile it again.

```text
subroutine  marked   calls      own  inclusive  reused  net saving  entries  evicted  nothing stored  limit  differed  at
sweep       no           1   50,003    320,003       0           0        0        0               0      0         0
scale       yes     10,000  270,000    270,000       0     -19,999   50,000        0               1      0     9,999  r4 (9,999)
```

**3. Find the input that spoils the mark.** Nothing was reused, and the last column says that the
calls differed at r4. `scale` reads its caller's counter just to save it, which makes that an input.
Have it work in t0 in place of r4, and only the first 16 calls run:

```text
subroutine  marked   calls     own  inclusive  reused  net saving  entries  evicted  nothing stored  limit  differed  at
sweep       no           1  50,003     50,435       0           0        0        0               0      0         0
scale       yes     10,000     432        432   9,984     239,585       48        0               1      0        15  r0 (15)
```

Where an input can't be avoided and the net saving stays negative, unmark the subroutine.

### What a profile says
A profile covers one run and every subroutine, marked or not. Asking for one changes nothing else.
`profile.figures(subroutine)` has these, which are exact even in a capped run, apart from the saving.

| Field of `Figures` | What it counts |
|-|-|
| `is_marked` | Whether it was marked in that run |
| `calls` | A skipped call counts. Those inside it don't, nor one that a limit kept from starting. |
| `own_cycles` | Its instructions that really ran. Calling is the caller's cost, and leaving the callee's. Overhead and a faulting instruction don't count. |
| `inclusive_cycles` | All that really ran while any call of it was under way, up to any fault. Each counts once, even in a recursion. |
| `evicted` | Its stored calls that were dropped to make room, whoever needed it |
| `entries` | The tree's entries that its calls hold at the end, those of earlier runs included |
| `reused`, `net_cycles_saved` | As in the report's counts. The saving is an "at least" if `is_saving_capped`. |

Each marked call that isn't reused has one reason, which is settled when it's made, however it ends.

| Field of `Figures` | The reason |
|-|-|
| `nothing_stored` | The tree had no call of this subroutine. If that goes on, see whether the report's counts say `touched_device` or `overflowed`, and whether its calls are evicted. |
| `differed` | No stored call matched. The place is the first input that differs, in the stored call whose inputs agree for longest, in the order of reading. |
| `limited` | It matched, but had to run because of `max_depth`, `max_cycles` or a store to a protected word. |

`places` lists every shared register and word that differed, with its count, commonest first. In a
tie, registers come before memory, and then lower numbers first. The table shows the first three. It
has the subroutines that were called or hold or lost entries, most inclusive cycles first, with ties
in the order of declaring.

### Changing marks
A core starts with the declared marks. Between runs, `core.set_marked(subroutine, is_marked)` changes
one for that core alone, and `core.is_marked(subroutine)` reads it. Unmarking drops the subroutine's
stored calls and frees their entries, which isn't an eviction. Every other call stays, in its order
of use, even one that called that subroutine. Marking drops nothing, and setting a mark as it already
is changes nothing.

## What's proved, and what's only tested
It's proved that skipping a call leaves the same registers and memory as running it. It's only tested
that calls do get skipped, and that the counts and savings in a report are right.

The proofs compare the core with a *plain processor* (processor/plain.stet), which obeys the protected
range but never skips a call. They hold for every built program and all options, with a profile or
without, whatever you change between runs. The names in brackets say where the claims are.

### Proved
- **A call is skipped only if that's safe** (`Machine.try_to_skip`). Every value that it would read
  before writing it, in its nested calls too, matches a call in the tree. Skipping leaves exactly the
  registers and memory that running would, and uses as much of `max_cycles`.
- **A call that uses a device, faults or overflows is never stored** (`Machine`), and one that would
  do so is never skipped (`Machine.try_to_skip`). Here, to overflow is to touch more than
  `recording_size` shared registers and words.
- **A run that uses no device ends as the plain processor's does** (`Machine.run`). It has the same
  shared registers, memory and result, and any fault has the same reason, subroutine and instruction.
  Its `plain_cycles` are the same too, and are capped just when they're more than the largest Int. A
  run reaches an `input` or an `output` if, and only if, the plain processor would.
- **A run with no `max_cycles` never fails with `:out_of_cycles`** (`Machine.run`).
- **No run changes a protected word or the range,** even if it uses a device or faults (`Machine`). A
  run fails with `:protected_address` only for an address in the range. A new core protects nothing,
  and setting a range changes nothing else.
- **Changing a mark changes only that mark and the tree** (`Machine.set_marked`). Unmarking a marked
  subroutine leaves just the others' stored calls, and any other change leaves the tree as it was.
- **The sizes are kept to** (`Tree` and `Recorder.finish`). The tree never holds more than `tree_size`
  entries, and a finished recording has at most `recording_size` inputs, and at most that many outputs.
- **A profile adds up** (`Machine.run`). A run has one if, and only if, it asked, even after a fault,
  and it shows the core's marks. Its own cycles add up to the report's `executed_cycles`, and its
  entries to what the tree holds. A marked subroutine's reused calls and reasons add up to its calls,
  and an unmarked one has neither.
- **A definition can't branch or run on into another subroutine's code** (`Builder.define`). It leaves
  earlier code alone, and if it fails it changes nothing.

### Only tested
- **That calls are reused.** A core that never skipped one would pass the proofs. Tests check that a
  repeat is skipped, even beside a protected range, and that inputs are kept in the order they were
  read. They also check which calls a full tree keeps, and the order of use after unmarking.
- **That each figure is right,** apart from `plain_cycles`. That means the counts of calls, the other
  figures of cycles, and a profile's figures, reasons, places and table. It's also only tested that
  asking for a profile changes no other figure, nor what the tree keeps.
- **How a run goes on after it uses a device.** Each skip is still proved, but the plain processor
  isn't followed past a device. So the traffic and the ending of such a run are only tested, as is
  that marks don't change them.
- **That the program is the one that you wrote.** The plain processor starts from the built
  instructions, and takes its cycle prices from the same table as the core. Tests cover those prices,
  what the `Builder` accepts, refuses and builds, and that `Builder.finish` starts each subroutine in
  the right place.
- **That `Core` passes its arguments on to `Machine`.** Which protected ranges are refused is only
  tested too, as is the wording of faults and build errors.
- **That a subroutine with no stored calls costs the tree no time,** when it's unmarked or when the
  tree makes room (test/idle_subroutines.stet).

Example tests cover each rule, each register and the default limits. Random programs run beside a
second plain model, with limits so small that they overflow and evict, while the marks and the range
are changed (tests/against_model.tests). Every run's state, fault, traffic, counts and cycles are
compared, and so are the profiles of a twin core. Random programs that take about the largest Int of
cycles, or far more, are compared with exact sums (tests/against_sums.tests). Random definitions pass
code and labels around, to check that no label stands for another subroutine's
(tests/copied_code.tests).

### Checked at run time
The proofs say nothing about a run that panics, and don't rule one out. Indexes and sums that aren't
proved safe are checked as they run. Storing a call panics if it repeats one in the tree, or if it
read a different location from an earlier call after the same values. Either would be a bug in the
core. A run with no `max_cycles` would panic if it really executed more cycles than an Int holds,
which takes centuries.

To check all of this yourself, run `stet prove` and `stet test --scripts` in this folder.

## Speed
bench/main.stet times long runs. On one core of a modest server, an instruction takes about 2 ns, or
4 ns while it's being recorded. A short call takes about 35 ns if it's skipped, and 150 ns if it's
recorded in a tree that keeps filling. Skipping a call with 200 inputs takes about 200 ns.
A profile adds about 10 ns to a short call, and a call that isn't reused searches the tree twice.
While a range is protected, a skip checks each of its outputs, which takes about 0.4 ns apiece.
Setting up a run and its report takes time for each declared subroutine, but making room in a full
tree takes none for those with no stored calls.

Unmarking a subroutine with no stored calls takes next to no time. Otherwise the tree is copied and
rebuilt. That takes memory in proportion to the tree's size, and time that also grows with the inputs
that calls share, since each call that stays is put back with all of its inputs.
