// How a profile is shown.

import ../recall { Builder, Core, Options, Report }
import ../registers { r0, r1, r2, t0 }
import ./helpers { fault_of, marked, profile_of, unmarked }
import ./recursions { fibonacci }

fn table_of(report: Report) -> Text { "{profile_of(report)}" }

test "the table has those that were called or hold or lost entries, the costliest first" {
  var builder = Builder.new()
  _ = marked(edit builder, "idle", (edit code) => code.move(r0, 0))
  loser = marked(edit builder, "loser", (edit code) => code.add(r0, r0, 1))
  holder = marked(edit builder, "holder", (edit code) => code.add(r0, r0, 2))
  second = unmarked(edit builder, "second", (edit code) => code.add(r0, r0, 3))
  first = marked(edit builder, "first", (edit code) => code.add(r0, r0, 4))
  top = unmarked(edit builder, "top", (edit code) => {
    code.call(first)
    code.call(second)
  })

  var core = Core.new(builder.finish(), Options { tree_size: 7 })
  for earlier in [loser, holder] { _ = core.run(earlier) }
  expect table_of(core.run(top, profiled: true)) == """
    subroutine  marked  calls  own  inclusive  reused  net saving  entries  evicted  nothing stored  limit  differed  at
    top         no          1    6         12       0           0        0        0               0      0         0
    second      no          1    3          3       0           0        0        0               0      0         0
    first       yes         1    3          3       0          -1        3        0               1      0         0
    loser       yes         0    0          0       0           0        0        1               0      0         0
    holder      yes         0    0          0       0           0        3        0               0      0         0
    """
}

test "the table has only the three commonest places" {
  var builder = Builder.new()
  f = marked(edit builder, "f", (edit code) => {
    code.load(t0, 1000)
    for register in [r2, r1, r0] { code.add(t0, t0, register) }
  })

  top = unmarked(edit builder, "top", (edit code) => {
    code.call(f)
    for register in [r0, r1, r2] {
      code.move(register, 1)
      code.call(f)
    }

    for value in 1..=2 {
      code.move(t0, value)
      code.store(t0, 1000)
      code.call(f)
    }

    code.call(f)
  })

  var core = Core.new(builder.finish())
  expect table_of(core.run(top, profiled: true)) == """
    subroutine  marked  calls  own  inclusive  reused  net saving  entries  evicted  nothing stored  limit  differed  at
    top         no          1   23         59       0           0        0        0               0      0         0
    f           yes         7   36         36       1         -16       24        0               1      0         5  word 1000 (2), r0 (1), r1 (1)
    """
}

test "only a saving that's capped is shown as an at least" {
  var builder = Builder.new()
  long = fibonacci(edit builder, "long")
  short = fibonacci(edit builder, "short")
  both = unmarked(edit builder, "both", (edit code) => {
    code.call(long)
    code.move(r0, 10)
    code.call(short)
  })

  var core = Core.new(builder.finish())
  expect table_of(core.run(both, [100], profiled: true)) == """
    subroutine  marked  calls    own  inclusive  reused                          net saving  entries  evicted  nothing stored  limit  differed  at
    both        no          1      7      1,315       0                                   0        0        0               0      0         0
    long        yes       199  1,194      1,194      98  at least 9,223,372,036,854,775,412      301        0             100      0         1  r0 (1)
    short       yes        19    114        114       8                               1,174       31        0              10      0         1  r0 (1)
    """
}

test "the table counts the calls that met a limit" {
  var builder = Builder.new()
  fib = fibonacci(edit builder)
  var core = Core.new(builder.finish())
  _ = core.run(fib, [10])
  expect table_of(fault_of(edit core, fib, [10], max_cycles: 0).report) == """
    subroutine  marked  calls  own  inclusive  reused  net saving  entries  evicted  nothing stored  limit  differed  at
    fib         yes         1    0          0       0          -2       31        0               0      1         0
    """
}
