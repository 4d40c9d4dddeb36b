// Marked recursions that repeat their own calls.

import ../recall { Builder, Subroutine }
import ../registers { r0, r1, t0, t1, t2, t3, t4 }

// The one in README.md.
pub fn fibonacci(edit builder: Builder, name: Str = "fib", marked: Bool = true) -> Subroutine {
  fib = builder.declare(name, marked)
  builder.define(fib, (edit code) => {
    done = code.label()
    code.branch(r0, :less, 2, done)
    code.move(t0, r0)
    code.subtract(r0, t0, 1)
    code.call(fib)
    code.move(t1, r0)
    code.subtract(r0, t0, 2)
    code.call(fib)
    code.add(r0, r0, t1)
    code.place(done)
  })

  fib
}

// r0 becomes the number of ways to choose r1 things from r0.
pub fn binomial(edit builder: Builder) -> Subroutine {
  choose = builder.declare("choose", marked: true)
  builder.define(choose, (edit code) => {
    edge = code.label()
    code.branch(r1, :equal, 0, edge)
    code.branch(r1, :equal, r0, edge)
    code.subtract(t0, r0, 1)
    code.move(t1, r1)
    code.move(r0, t0)
    code.call(choose)
    code.move(t2, r0)
    code.move(r0, t0)
    code.subtract(r1, t1, 1)
    code.call(choose)
    code.add(r0, r0, t2)
    code.leave()
    code.place(edge)
    code.move(r0, 1)
  })

  choose
}

// r0 becomes the edit distance between the first r0 letters from address 0, and the first r1
// letters from address 1000.
pub fn edit_distance(edit builder: Builder) -> Subroutine {
  distance = builder.declare("distance", marked: true)
  builder.define(distance, (edit code) => {
    first_has_letters = code.label()
    done = code.label()
    code.branch(r0, :not_equal, 0, first_has_letters)
    code.move(r0, r1)
    code.leave()

    code.place(first_has_letters)
    code.branch(r1, :equal, 0, done)
    code.move(t0, r0)
    code.move(t1, r1)
    code.load(t2, t0, -1)
    code.load(t3, t1, 999)
    code.subtract(r0, t0, 1)
    code.subtract(r1, t1, 1)
    code.call(distance)
    code.branch(t2, :equal, t3, done)

    // t4 has the least so far.
    code.move(t4, r0)
    for (from_first, from_second) in [(0, 1), (1, 0)] {
      no_less = code.label()
      code.subtract(r0, t0, from_first)
      code.subtract(r1, t1, from_second)
      code.call(distance)
      code.branch(r0, :at_least, t4, no_less)
      code.move(t4, r0)
      code.place(no_less)
    }

    code.add(r0, t4, 1)
    code.place(done)
  })

  distance
}
