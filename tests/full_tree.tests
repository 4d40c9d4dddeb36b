// Which calls a full tree keeps.

import ../recall { Builder, Core, Options, TreeSize }
import ./helpers { add_square }
import ./recursions { binomial, fibonacci }

// Squares each number in a run of its own, and says which runs were reused, counting from 1. Each
// call takes 3 entries.
fn reused_squares(tree_size: TreeSize, numbers: [u32]) -> List<Int> {
  var builder = Builder.new(), reused = List<Int>()
  square = add_square(edit builder)
  var core = Core.new(builder.finish(), Options { memory_size: 0, tree_size })
  for earlier_runs, number in numbers {
    total = core.run(square, [number]).total()
    expect total.reused + total.recorded == 1
    if total.reused == 1 { reused.push(earlier_runs + 1) }
  }

  reused
}

test "a full tree keeps the calls that were last stored or reused" {
  expect reused_squares(12, [1, 2, 3, 4, 1, 5, 4, 1, 5, 3]) == [5, 7, 8, 9]
}

test "fib makes no more calls than it needs, in any tree of 12 entries or more" {
  var builder = Builder.new()
  fib = fibonacci(edit builder)
  var core = Core.new(builder.finish(), Options { memory_size: 0, tree_size: each(12..200) })
  report = core.run(fib, [60])
  expect report.result == 1_820_529_360 and report.cycles() == 949
  expect report.total().calls == 119 and report.total().reused == 58
}

test "choose makes no more calls in a larger tree" {
  var builder = Builder.new()
  choose = binomial(edit builder)
  var core = Core.new(builder.finish(), Options { tree_size: each(256, 512, 1024, 4096) })
  report = core.run(choose, [60, 30])
  expect report.result == 2_779_712_496 and report.total().calls == 1801
}
