// Runs at the default limits, which random programs never reach.

import ../recall { Builder, Core, Fault, Options }
import ../registers { r0, r1, t0, t1 }
import ./helpers { add_square, marked }

test "recordings can be nested as deep as calls can" {
  // r0 becomes the sum of the numbers up to r0, each multiplied by the first word of memory.
  var builder = Builder.new()
  sum = builder.declare("sum", marked: true)
  builder.define(sum, (edit code) => {
    done = code.label()
    code.branch(r0, :equal, 0, done)
    code.load(t0, 0)
    code.multiply(t0, t0, r0)
    code.subtract(r0, r0, 1)
    code.call(sum)
    code.add(r0, r0, t0)
    code.place(done)
  })

  var core = Core.new(builder.finish())
  core.memory()[0] = 2
  report = core.run(sum, [9999])
  expect report.result == 9999 * 10_000 and report.total().recorded == 10_000
  expect core.run(sum, [9999]).total().calls == 1
  expect core.run(sum, [10_000]) fails Fault { reason: :too_deep, .. }
}

test "a change to any one of a call's many inputs is noticed" {
  var builder = Builder.new()
  sum = marked(edit builder, "sum", (edit code) => {
    top = code.label()
    code.move(r0, 0)
    code.place(top)
    code.load(t1, t0)
    code.add(r0, r0, t1)
    code.add(t0, t0, 1)
    code.branch(t0, :less, 255, top)
  })

  // Each call forks from the one before it, so the last has 255 ancestors.
  outer = marked(edit builder, "outer", (edit code) => code.call(sum))
  var core = Core.new(builder.finish(), Options { tree_size: 100_000 })
  for ones in 0..=255 {
    core.memory()[..ones].fill(1)
    expect core.run(sum).result == ones
  }

  // The outer call learns its inputs from the tree, since the inner one is always skipped.
  for pass in 0..2 {
    for ones in reverse 0..256 {
      core.memory()[..255].fill(0)
      core.memory()[..ones].fill(1)
      report = core.run(outer)
      expect report.result == ones and report.total().reused == 1
      expect report.counts(outer).reused == pass
    }
  }
}

test "answers stay right while a full tree makes room again and again" {
  var builder = Builder.new()
  square = add_square(edit builder)
  pairs = marked(edit builder, "pairs", (edit code) => {
    top = code.label()
    code.place(top)
    code.shift_right(r0, t0, 1)
    code.call(square)
    code.add(r1, r1, r0)
    code.add(t0, t0, 1)
    code.branch(t0, :less, 200_000, top)
  })

  var core = Core.new(builder.finish())
  report = core.run(pairs)
  expect core.registers()[1] == u32.wrap(99_999 * 100_000 * 199_999 / 3)
  expect report.counts(square).reused == 100_000 and report.counts(pairs).recorded == 1
}
