// Changing marks between runs.

import ../recall { Builder, Core, Counts, Fault, Options }
import ../registers { r0 }
import ./helpers { MixUp, add_double, add_square, marked, mix_up, panics, small_core }

test "a core starts with the declared marks, and changes only its own" {
  var builder = Builder.new()
  square = add_square(edit builder)
  double = add_double(edit builder, is_marked: false)
  program = builder.finish()
  var core = Core.new(program), other = Core.new(program)
  earlier = core.run(square, [3])

  core.set_marked(square, false)
  core.set_marked(double, true)
  expect not core.is_marked(square) and core.is_marked(double)
  expect core.run(square, [3]).total() == Counts {}
  expect core.run(double, [3]).total().recorded == 1

  expect other.is_marked(square) and not other.is_marked(double)
  expect other.run(square, [3]) == earlier and earlier.counts(square).recorded == 1
}

test "unmarking drops a subroutine's calls, and not those that called it" {
  var builder = Builder.new()
  square = add_square(edit builder)
  outer = marked(edit builder, "outer", (edit code) => code.call(square))
  var core = small_core(builder)
  _ = core.run(outer, [3])
  core.set_marked(square, false)
  core.set_marked(square, true)
  expect core.run(outer, [3]).counts(outer).reused == 1
  expect core.run(square, [3]).counts(square).reused == 0
}

test "marking drops nothing, and nor does setting a mark as it already is" {
  var builder = Builder.new()
  square = add_square(edit builder)
  double = add_double(edit builder, is_marked: false)
  var core = small_core(builder)
  _ = core.run(square, [3])
  core.set_marked(square, true)
  core.set_marked(double, each(false, true))
  expect core.run(square, [3]).total().reused == 1
}

test "unmarking frees its entries at once, and the other calls keep their order of use" {
  // The tree has room for five calls, and keeps two when it's full.
  var builder = Builder.new()
  square = add_square(edit builder)
  double = add_double(edit builder)
  var core = Core.new(builder.finish(), Options { memory_size: 0, tree_size: 15 })
  for number in [u32(1), 2, 3, 4, 2, 1] { _ = core.run(square, [number]) }
  _ = core.run(double, [1])
  core.set_marked(double, false)
  for number in [u32(5), 6] { _ = core.run(square, [number]) }

  number = u32(each(1..=6))
  expect (core.run(square, [number]).total().reused == 1) == (number is 1 | 5 | 6)
}

test "unmarking a subroutine with no stored calls leaves the order of use alone" {
  var builder = Builder.new()
  square = add_square(edit builder)
  idle = marked(edit builder, "idle", (edit code) => code.add(r0, r0, r0))
  var core = Core.new(builder.finish(), Options { tree_size: 12 })
  for number in [u32(1), 2, 3, 4, 1] { _ = core.run(square, [number]) }
  core.set_marked(idle, false)
  expect not core.is_marked(idle)

  for (number, reused) in [(u32(5), 0), (4, 1), (1, 1), (5, 1), (3, 0)] {
    counts = core.run(square, [number]).counts(square)
    expect counts.reused == reused and counts.recorded == 1 - reused
  }
}

test "a mark can be changed after a fault" {
  var builder = Builder.new()
  ratio = builder.declare("ratio", marked: each(false, true))
  builder.define(ratio, (edit code) => code.divide(r0, r0, r0))
  var core = small_core(builder)
  expect core.run(ratio, [0]) fails Fault { reason: :divide_by_zero, .. }
  core.set_marked(ratio, not core.is_marked(ratio))
  report = core.run(ratio, [7])
  expect report.result == 1 and (report.total().recorded == 1) == core.is_marked(ratio)
}

test "another builder's subroutine has no mark here" {
  MixUp { builder, foreign_double, .. } = mix_up()
  core = small_core(builder)
  expect panics(() => { _ = core.is_marked(foreign_double) })
  is_marked = each(false, true)
  expect panics(() => {
    var own_core = copy core
    own_core.set_marked(foreign_double, is_marked)
  })
}
