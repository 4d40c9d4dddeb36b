// Runs that skip more cycles than an Int can count.

import ../recall { Builder, Core }
import ./recursions { binomial, fibonacci }

test "fib finishes, though its plain cycles don't fit in an Int" {
  var builder = Builder.new()
  fib = fibonacci(edit builder)
  var core = Core.new(builder.finish())
  report = core.run(fib, [86])
  total = report.total()
  expect report.result == 3_893_187_721 and report.cycles() == 1365
  expect total.calls == 171 and total.reused == 84 and total.recorded == 87
}

test "choose finishes, though it skips about 2 to the 1000 cycles" {
  var builder = Builder.new()
  choose = binomial(edit builder)
  var core = Core.new(builder.finish())
  report = core.run(choose, [1000, 500])
  expect report.result == 888_842_816 and report.total().calls == 500_001
}
