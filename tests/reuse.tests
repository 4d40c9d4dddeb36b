import ../recall { Builder, Core, Counts, Fault, Options }
import ../registers { r0, r1, r2, t0 }
import ./helpers { add_square, marked, small_core, unmarked }
import ./recursions { fibonacci }

test "a repeated call is skipped, and its writes are applied" {
  var builder = Builder.new()
  divide = marked(edit builder, "divide", (edit code) => {
    code.divide(r0, r0, r1)
    code.store(r0, 5)
  })

  var core = small_core(builder)
  first = core.run(divide, [42, 6])
  expect first.total() == Counts { calls: 1, recorded: 1, overhead_cycles: 1 }
  expect first.net_cycles_saved() == -1 and first.cycles() == 24

  // It costs one cycle to start the search, two to compare and two to write.
  core.memory()[5] = 0
  second = core.run(divide, [42, 6, 99])
  expect second.result == 7 and core.memory()[5] == 7 and core.registers()[2] == 99
  expect second.total() == Counts { calls: 1, reused: 1, skipped_cycles: 23, overhead_cycles: 5 }
  expect second.net_cycles_saved() == 18 and second.cycles() == 5 and second.plain_cycles == 23
}

test "only the values on the path that was taken have to match" {
  var builder = Builder.new()
  follow = marked(edit builder, "follow", (edit code) => {
    code.load(r0, r0)
    code.load(r0, r0)
  })

  var core = small_core(builder)
  core.memory()[..4].copy_from([2, 3, 20, 30])
  expect core.run(follow, [0]).result == 20 and core.run(follow, [1]).result == 30

  core.memory()[3] = 31
  expect core.run(follow, [0]).counts(follow).reused == 1
  expect core.run(follow, [1]).result == 31

  // The older call is still there when its value comes back.
  core.memory()[3] = 30
  report = core.run(follow, [1])
  expect report.result == 30 and report.counts(follow).reused == 1
}

test "a write of the value that was already there is still an output" {
  var builder = Builder.new()
  clear = marked(edit builder, "clear", (edit code) => code.store(t0, 0))
  var core = small_core(builder)
  _ = core.run(clear)
  core.memory()[0] = 9
  expect core.run(clear).total().reused == 1 and core.memory()[0] == 0
}

type Inner = unmarked | recorded | skipped

test "a nested call's reads and writes count, whether it ran or was skipped" {
  how = each(Inner.all)
  var builder = Builder.new()
  inner = builder.declare("inner", marked: how != :unmarked)
  builder.define(inner, (edit code) => {
    code.load(r1, 7)
    code.store(r1, 8)
  })

  outer = marked(edit builder, "outer", (edit code) => code.call(inner))
  var core = small_core(builder)
  core.memory()[7] = 1
  if how == :skipped { _ = core.run(inner) }
  expect core.run(outer).counts(inner).reused == Int(how == :skipped)

  core.memory()[8] = 0
  expect core.run(outer).counts(outer).reused == 1 and core.memory()[8] == 1
  core.memory()[7] = 2
  expect core.run(outer).counts(outer).reused == 0 and core.memory()[8] == 2
}

test "an unmarked subroutine always runs, and costs nothing extra" {
  var builder = Builder.new()
  f = unmarked(edit builder, "f", (edit code) => code.move(r2, 1))
  var core = small_core(builder)
  for _ in 0..2 { expect core.run(f).total() == Counts {} }
}

test "recursive Fibonacci runs each different call once" {
  var builder = Builder.new()
  fib = fibonacci(edit builder)
  var core = small_core(builder)
  report = core.run(fib, [47])
  expect report.result == 2_971_215_073
  expect report.total().recorded == 48 and report.total().reused == 45

  // There are fib(48) leaves at 3 cycles each, and one fewer inner calls at 12.
  expect report.plain_cycles == 4_807_526_976 * 15 - 12

  // This would take more cycles than an Int can count.
  expect core.run(fib, [200], Int.max_value()) fails Fault { reason: :out_of_cycles, .. }
}

test "fib gives the figures that README.md shows" {
  var builder = Builder.new()
  fib = fibonacci(edit builder)
  var core = Core.new(builder.finish())
  report = core.run(fib, [40])
  expect report.result == 102_334_155 and report.counts(fib).reused == 38
  expect report.cycles() == 629 and report.net_cycles_saved() == 2_483_701_474
}

test "calls that never repeat don't push out one that does" {
  var builder = Builder.new()
  square = add_square(edit builder)
  var core = Core.new(builder.finish(), Options { tree_size: 30 })
  for _ in 0..2 { _ = core.run(square, [12]) }
  for other in 100..200 {
    _ = core.run(square, [u32(other)])
    report = core.run(square, [12])
    expect report.result == 144 and report.total().reused == 1
  }

  expect core.run(square, [100]).total().reused == 0
}
