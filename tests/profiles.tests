// What a profile says of a run.

import ../recall { Builder, Core, Fault, Figures, Options, Report, Subroutine }
import ../registers { r0, r1, r2 }
import ./helpers { marked, panics, plain, small_core }
import ./recursions { fibonacci }

fn figures_of(report: Report, subroutine: Subroutine) -> Figures {
  profile = report.profile else panic("the run was asked for a profile")
  profile.figures(subroutine)
}

// The fault of a profiled run that has to fail.
fn fault_of(
  edit core: Core,
  subroutine: Subroutine,
  arguments: [u32],
  max_cycles: Int? = none,
) -> Fault {
  _ = core.run(subroutine, arguments, max_cycles, profiled: true) catch fault { return fault }
  panic("the run has to fail")
}

test "fib is profiled unmarked, then marked, and then in a capped run" {
  var builder = Builder.new()
  fib = fibonacci(edit builder, marked: false)
  var core = Core.new(builder.finish())
  unmarked = core.run(fib, [10], profiled: true)

  core.set_marked(fib, true)
  expect figures_of(unmarked, fib)
    == Figures { is_marked: false, calls: 177, own_cycles: 1323, inclusive_cycles: 1323 }
  expect figures_of(core.run(fib, [10], profiled: true), fib)
    is Figures { is_marked: true, calls: 19, own_cycles: 114, inclusive_cycles: 114, .. }

  long = core.run(fib, [100], profiled: true)
  expect long.is_capped
  expect figures_of(long, fib)
    is Figures { calls: 181, own_cycles: 1080, inclusive_cycles: 1080, .. }
}

test "each cycle of a mutual recursion counts once, and a fault cuts its calls off" {
  var builder = Builder.new()
  a = builder.declare("a")
  b = plain(edit builder, "b", (edit code) => {
    code.multiply(r2, r2, 3)
    code.call(a)
  })

  builder.define(a, (edit code) => {
    last = code.label()
    code.branch(r0, :equal, 0, last)
    code.subtract(r0, r0, 1)
    code.call(b)
    code.leave()
    code.place(last)
    code.divide(r0, r0, r1)
  })

  var core = Core.new(builder.finish())
  report = core.run(a, [2, 1], profiled: true)
  expect figures_of(report, a)
    == Figures { is_marked: false, calls: 3, own_cycles: 35, inclusive_cycles: 49 }
  expect figures_of(report, b)
    == Figures { is_marked: false, calls: 2, own_cycles: 14, inclusive_cycles: 43 }

  fault = fault_of(edit core, a, [2, 0])
  expect fault.reason == :divide_by_zero
  expect figures_of(fault.report, a)
    == Figures { is_marked: false, calls: 3, own_cycles: 9, inclusive_cycles: 19 }
  expect figures_of(fault.report, b)
    == Figures { is_marked: false, calls: 2, own_cycles: 10, inclusive_cycles: 15 }
}

test "a call counts once its call instruction has run" {
  var builder = Builder.new()
  inner = marked(edit builder, "inner", (edit code) => code.move(r0, 1))
  outer = plain(edit builder, "outer", (edit code) => code.call(inner))
  var core = small_core(builder), shallow = Core.new(builder.finish(), Options { max_depth: 1 })
  expect figures_of(fault_of(edit shallow, outer, []).report, inner).calls == 0

  max_cycles = each(0, 1, 2)
  report = fault_of(edit core, outer, [], max_cycles).report
  expect figures_of(report, outer).calls == 1
  expect figures_of(report, inner).calls == report.counts(inner).calls == max_cycles / 2
}

test "a run has a profile only if it asks, and that refuses another builder's subroutine" {
  var first = Builder.new(), second = Builder.new()
  double = plain(edit first, "double", (edit code) => code.add(r0, r0, r0))
  square = plain(edit second, "square", (edit code) => code.multiply(r0, r0, r0))
  var core = small_core(second)
  report = core.run(square, profiled: true)
  expect panics(() => { _ = figures_of(report, double) })
  expect core.run(square).profile is none
}
