// What a profile says of a run.

import ../recall { Builder, Code, Core, Difference, Fault, Figures, Options, Report, Subroutine }
import ../registers { Register, r0, r1, r2, r3, r4, r9, t0, t7 }
import ./helpers {
  Counter, MixUp, add_double, add_square, fault_of, figures_of, marked, mix_up, panics, small_core,
  unmarked,
}
import ./recursions { fibonacci }

fn at_register(register: Register, count: Int) -> Difference {
  Difference { place: :register(register), count }
}

fn at_word(address: u32, count: Int) -> Difference { Difference { place: :memory(address), count } }

test "fib is profiled unmarked, then marked, and then in a capped run" {
  var builder = Builder.new()
  fib = fibonacci(edit builder, marked: false)
  var core = Core.new(builder.finish())
  before = core.run(fib, [10], profiled: true)

  core.set_marked(fib, true)
  expect figures_of(before, fib)
    == Figures { is_marked: false, calls: 177, own_cycles: 1323, inclusive_cycles: 1323 }
  expect figures_of(core.run(fib, [10], profiled: true), fib) == Figures {
    is_marked: true,
    calls: 19,
    own_cycles: 114,
    inclusive_cycles: 114,
    entries: 31,
    reused: 8,
    nothing_stored: 10,
    differed: 1,
    places: [at_register(r0, 1)],
    net_cycles_saved: 1174,
  }

  long = core.run(fib, [100], profiled: true)
  expect long.is_capped
  expect figures_of(long, fib) == Figures {
    is_marked: true,
    calls: 181,
    own_cycles: 1080,
    inclusive_cycles: 1080,
    entries: 301,
    reused: 91,
    differed: 90,
    places: [at_register(r0, 90)],
    net_cycles_saved: Int.max_value() - 453,
    is_saving_capped: true,
  }
}

// Profiles a loop that keeps its counter in r4, and calls f on 0, 1, 2 and 3 in turn. Returns the
// loop's figures and f's.
fn profile_loop(write_f: fn(edit Code)) -> (Figures, Figures) {
  var builder = Builder.new()
  f = marked(edit builder, "f", write_f)
  top = unmarked(edit builder, "loop", (edit code) => {
    again = code.label()
    code.place(again)
    code.move(r4, t0)
    code.remainder(r0, t0, 4)
    code.call(f)
    code.add(t0, t0, 1)
    code.branch(t0, :less, 100, again)
  })

  var core = Core.new(builder.finish())
  report = core.run(top, profiled: true)
  (figures_of(report, top), figures_of(report, f))
}

test "a register that's saved and restored is named as what spoils a mark" {
  (top, f) = profile_loop((edit code) => {
    code.move(t7, r4)
    code.multiply(r4, r0, r0)
    code.move(r0, r4)
    code.move(r4, t7)
  })

  expect top == Figures { is_marked: false, calls: 1, own_cycles: 2502, inclusive_cycles: 3302 }
  expect f == Figures {
    is_marked: true,
    calls: 100,
    own_cycles: 800,
    inclusive_cycles: 800,
    entries: 500,
    nothing_stored: 1,
    differed: 99,
    places: [at_register(r4, 99)],
    net_cycles_saved: -199,
  }
}

test "the place is in the stored call that agrees for longest" {
  (_, f) = profile_loop((edit code) => {
    code.multiply(r0, r0, r0)
    code.load(t0, 5)
    code.add(t0, t0, 1)
    code.store(t0, 5)
  })

  expect f is Figures { entries: 404, nothing_stored: 1, differed: 99, limited: 0, .. }
  expect f.places == [at_word(5, 96), at_register(r0, 3)]
}

test "in a tie, registers come before memory, and then lower numbers first" {
  var builder = Builder.new()
  f = marked(edit builder, "f", (edit code) => {
    code.load(t0, 2)
    code.add(t0, t0, r9)
    code.add(r0, t0, r3)
  })

  top = unmarked(edit builder, "top", (edit code) => {
    code.call(f)
    code.move(r9, 1)
    code.call(f)
    code.move(r3, 1)
    code.call(f)
    code.store(r9, 2)
    code.call(f)
    code.call(f)
  })

  var core = Core.new(builder.finish())
  figures = figures_of(core.run(top, profiled: true), f)
  expect figures is Figures { calls: 5, reused: 1, nothing_stored: 1, differed: 3, limited: 0, .. }
  expect figures.entries == 17
  expect figures.places == [at_register(r3, 1), at_register(r9, 1), at_word(2, 1)]
}

test "a match that would pass max_cycles has the limit as its reason" {
  var builder = Builder.new()
  fib = fibonacci(edit builder)
  var core = Core.new(builder.finish())
  _ = core.run(fib, [10], profiled: true)
  fault = fault_of(edit core, fib, [10], max_cycles: 1000)
  expect fault.reason == :out_of_cycles
  expect figures_of(fault.report, fib) == Figures {
    is_marked: true,
    calls: 10,
    own_cycles: 43,
    inclusive_cycles: 43,
    entries: 31,
    reused: 4,
    limited: 6,
    net_cycles_saved: fault.report.net_cycles_saved(),
  }
}

test "so has a match that would pass max_depth" {
  var builder = Builder.new()
  fib = fibonacci(edit builder)
  top = unmarked(edit builder, "top", (edit code) => code.call(fib))
  var core = Core.new(builder.finish(), Options { max_depth: 3 })
  _ = core.run(fib, [3])
  fault = fault_of(edit core, top, [3])
  expect fault.reason == :too_deep
  expect figures_of(fault.report, fib) is Figures { calls: 2, limited: 2, .. }
}

test "a call that touches a device has nothing stored, time after time" {
  var builder = Builder.new()
  square = add_square(edit builder)
  control = marked(edit builder, "control", (edit code) => {
    code.input(r0, 0)
    code.call(square)
    code.output(r0, 0)
  })

  var core = Core.new(builder.finish())
  var gives_two = Counter { count: 1 }, gives_one = Counter {}
  first = core.run_with(edit gives_two, control, profiled: true)
  second = core.run_with(edit gives_one, control, profiled: true)
  for report in [first, second] {
    expect report.counts(control).touched_device == 1
    expect figures_of(report, control) == Figures {
      is_marked: true,
      calls: 1,
      own_cycles: 24,
      inclusive_cycles: 29,
      nothing_stored: 1,
      net_cycles_saved: -1,
    }
  }

  expect figures_of(first, square) is Figures { nothing_stored: 1, differed: 0, limited: 0, .. }
  expect figures_of(second, square) is Figures { nothing_stored: 0, differed: 1, limited: 0, .. }
  expect figures_of(second, square).places == [at_register(r0, 1)]
}

test "an eviction is counted against the subroutine that loses a call, in that run alone" {
  var builder = Builder.new()
  square = add_square(edit builder)
  double = add_double(edit builder)
  var core = Core.new(builder.finish(), Options { tree_size: 12 })
  for number in 1..=4 { _ = core.run(square, [u32(number)], profiled: true) }
  report = core.run(double, [1], profiled: true)
  expect figures_of(report, square) == Figures { is_marked: true, evicted: 2, entries: 6 }
  expect figures_of(report, double)
    is Figures { calls: 1, nothing_stored: 1, evicted: 0, entries: 3, .. }

  expect figures_of(core.run(double, [1], profiled: true), square)
    == Figures { is_marked: true, entries: 6 }
}

test "unmarking isn't an eviction, and the subroutine's callers are still reused" {
  var builder = Builder.new()
  square = add_square(edit builder)
  outer = marked(edit builder, "outer", (edit code) => {
    code.call(square)
    code.add(r0, r0, 1)
  })

  var core = Core.new(builder.finish())
  _ = core.run(outer, [3], profiled: true)
  core.set_marked(square, false)
  same = core.run(outer, [3], profiled: true)
  expect figures_of(same, outer)
    == Figures { is_marked: true, calls: 1, entries: 3, reused: 1, net_cycles_saved: 7 }
  expect figures_of(same, square) == Figures { is_marked: false }

  other = core.run(outer, [4], profiled: true)
  expect other.result == 17 and other.counts(square).calls == 0
  expect figures_of(other, outer) == Figures {
    is_marked: true,
    calls: 1,
    own_cycles: 5,
    inclusive_cycles: 10,
    entries: 6,
    differed: 1,
    places: [at_register(r0, 1)],
    net_cycles_saved: -2,
  }

  expect figures_of(other, square)
    == Figures { is_marked: false, calls: 1, own_cycles: 5, inclusive_cycles: 5 }

  core.set_marked(square, true)
  expect figures_of(core.run(square, [3], profiled: true), square)
    is Figures { reused: 0, nothing_stored: 1, .. }
}

test "each cycle of a mutual recursion counts once, and a fault cuts its calls off" {
  var builder = Builder.new()
  a = builder.declare("a")
  b = unmarked(edit builder, "b", (edit code) => {
    code.multiply(r2, r2, 3)
    code.call(a)
  })

  builder.define(a, (edit code) => {
    last = code.label()
    code.branch(r0, :equal, 0, last)
    code.subtract(r0, r0, 1)
    code.call(b)
    code.leave()
    code.place(last)
    code.divide(r0, r0, r1)
  })

  var core = Core.new(builder.finish())
  report = core.run(a, [2, 1], profiled: true)
  expect figures_of(report, a)
    == Figures { is_marked: false, calls: 3, own_cycles: 35, inclusive_cycles: 49 }
  expect figures_of(report, b)
    == Figures { is_marked: false, calls: 2, own_cycles: 14, inclusive_cycles: 43 }

  fault = fault_of(edit core, a, [2, 0])
  expect fault.reason == :divide_by_zero
  expect figures_of(fault.report, a)
    == Figures { is_marked: false, calls: 3, own_cycles: 9, inclusive_cycles: 19 }
  expect figures_of(fault.report, b)
    == Figures { is_marked: false, calls: 2, own_cycles: 10, inclusive_cycles: 15 }
}

test "a call counts once its call instruction has run" {
  var builder = Builder.new()
  inner = marked(edit builder, "inner", (edit code) => code.move(r0, 1))
  outer = unmarked(edit builder, "outer", (edit code) => code.call(inner))
  var core = small_core(builder), shallow = Core.new(builder.finish(), Options { max_depth: 1 })
  expect figures_of(fault_of(edit shallow, outer, []).report, inner).calls == 0

  max_cycles = each(0, 1, 2)
  report = fault_of(edit core, outer, [], max_cycles).report
  expect figures_of(report, outer).calls == 1
  expect figures_of(report, inner).calls == report.counts(inner).calls == max_cycles / 2
}

test "a run has a profile only if it asks, and that refuses another builder's subroutine" {
  MixUp { builder, square, foreign_double } = mix_up()
  var core = small_core(builder)
  report = core.run(square, profiled: true)
  expect panics(() => { _ = figures_of(report, foreign_double) })
  expect core.run(square).profile is none
}
