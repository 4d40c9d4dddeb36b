// Runs that skip more cycles than an Int can count.

import ../recall { Builder, Core, Fault, Report }
import ../registers { r0, r1 }
import ./helpers { fault_of, unmarked }
import ./recursions { binomial, fibonacci }

const largest = Int.max_value()

test "fib finishes, though its plain cycles don't fit in an Int" {
  var builder = Builder.new()
  fib = fibonacci(edit builder)
  var core = Core.new(builder.finish())
  report = core.run(fib, [86])
  total = report.total()
  expect report.result == 3_893_187_721 and report.cycles() == 1365
  expect total.calls == 171 and total.reused == 84 and total.recorded == 87
  expect report.is_capped and report.plain_cycles == largest and total.skipped_cycles == largest
  expect total.overhead_cycles == 339 and report.net_cycles_saved() == largest - 339
}

test "the longest fib that fits isn't capped" {
  var builder = Builder.new()
  fib = fibonacci(edit builder)
  var core = Core.new(builder.finish())
  report = core.run(fib, [85])
  expect not report.is_capped
  expect report.plain_cycles == 6_302_942_110_912_345_083 and report.cycles() == 1349
}

test "the calls that a capped run leaves in the tree cap only the runs that are too long" {
  var builder = Builder.new()
  fib = fibonacci(edit builder)
  var core = Core.new(builder.finish())
  first = core.run(fib, [100])
  expect first.result == 3_314_859_971 and first.cycles() == 1589 and first.is_capped

  again = core.run(fib, [100])
  expect again.result == first.result and again.cycles() == 3 and again.is_capped
  expect again.total().calls == 1 and again.total().reused == 1

  short = core.run(fib, [10])
  expect short.result == 55 and short.cycles() == 3
  expect short.plain_cycles == 1323 and not short.is_capped

  // Nor do they carry a run past the largest limit.
  expect core.run(fib, [100], max_cycles: largest) fails Fault {
    reason: :out_of_cycles,
    subroutine: "fib",
    instruction: 5,
    report: Report { result: 13, plain_cycles: largest, is_capped: false, .. },
  }
}

test "a capped report's figures are exact where they fit, and a fault's report can be capped" {
  var builder = Builder.new()
  a = fibonacci(edit builder, "a")
  b = fibonacci(edit builder, "b")
  both = unmarked(edit builder, "both", (edit code) => {
    for copy_of_fib in [a, b] {
      code.move(r0, 85)
      code.call(copy_of_fib)
    }

    code.divide(r0, r0, r1)
  })

  var core = Core.new(builder.finish())
  report = core.run(both, [0, 1])
  expect report.result == 3_005_739_161 and report.cycles() == 2726 and report.is_capped
  expect [a, b].all(fib => report.counts(fib).skipped_cycles == 6_302_942_110_912_344_069)
  expect report.total().skipped_cycles == largest

  core = Core.new(builder.finish())
  fault = fault_of(edit core, both, [0, 0], profiled: false)
  expect fault.reason == :divide_by_zero and fault.instruction == 4
  expect fault.report.is_capped and fault.report.cycles() == 2704
}

test "choose finishes, though it skips about 2 to the 1000 cycles" {
  var builder = Builder.new()
  choose = binomial(edit builder)
  var core = Core.new(builder.finish())
  report = core.run(choose, [1000, 500])
  expect report.result == 888_842_816 and report.total().calls == 500_001 and report.is_capped
}
