// Marked recursions that repeat their own calls.

import ../recall { Builder, Subroutine }
import ../registers { r0, r1, t0, t1, t2 }

// The one in README.md.
pub fn fibonacci(edit builder: Builder, name: Str = "fib", marked: Bool = true) -> Subroutine {
  fib = builder.declare(name, marked)
  builder.define(fib, (edit code) => {
    done = code.label()
    code.branch(r0, :less, 2, done)
    code.move(t0, r0)
    code.subtract(r0, t0, 1)
    code.call(fib)
    code.move(t1, r0)
    code.subtract(r0, t0, 2)
    code.call(fib)
    code.add(r0, r0, t1)
    code.place(done)
  })

  fib
}

// r0 becomes the number of ways to choose r1 things from r0.
pub fn binomial(edit builder: Builder) -> Subroutine {
  choose = builder.declare("choose", marked: true)
  builder.define(choose, (edit code) => {
    edge = code.label()
    code.branch(r1, :equal, 0, edge)
    code.branch(r1, :equal, r0, edge)
    code.subtract(t0, r0, 1)
    code.move(t1, r1)
    code.move(r0, t0)
    code.call(choose)
    code.move(t2, r0)
    code.move(r0, t0)
    code.subtract(r1, t1, 1)
    code.call(choose)
    code.add(r0, r0, t2)
    code.leave()
    code.place(edge)
    code.move(r0, 1)
  })

  choose
}
