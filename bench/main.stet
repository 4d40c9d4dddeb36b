// Times the core on long runs, and checks each answer. Its argument divides the amount of work.

import recall { Builder, Code, Core, Options, Subroutine }
import recall/registers { r0, r1, r2, t0, t1, t2 }

// Adds a loop that runs `body` r1 times, and counts in t0.
fn repeat(edit code: Code, body: fn(edit Code)) {
  again = code.label()
  code.place(again)
  body(edit code)
  code.add(t0, t0, 1)
  code.branch(t0, :less, r1, again)
}

// r2 becomes the sum of `callee(i % period)`, for each i below r1.
fn driver(
  edit builder: Builder,
  callee: Subroutine,
  period: Int,
  marked: Bool = false,
) -> Subroutine {
  subroutine = builder.declare("driver", marked)
  builder.define(subroutine, (edit code) => {
    code.move(r2, 0)
    repeat(edit code, (edit body) => {
      body.bit_and(r0, t0, period - 1)
      body.call(callee)
      body.add(r2, r2, r0)
    })
  })

  subroutine
}

// r0 becomes the sum of the `size` words from address r0.
fn window_sum(edit builder: Builder, size: Int, marked: Bool = true) -> Subroutine {
  subroutine = builder.declare("window_sum", marked)
  builder.define(subroutine, (edit code) => {
    again = code.label()
    code.add(t0, r0, size)
    code.place(again)
    code.load(t1, r0)
    code.add(t2, t2, t1)
    code.add(r0, r0, 1)
    code.branch(r0, :less, t0, again)
    code.move(r0, t2)
  })

  subroutine
}

// r0 becomes the sum of the `size` numbers from r0, each of which is stored at its own address.
fn window_fill(edit builder: Builder, size: Int, marked: Bool) -> Subroutine {
  subroutine = builder.declare("window_fill", marked)
  builder.define(subroutine, (edit code) => {
    again = code.label()
    code.add(t0, r0, size)
    code.place(again)
    code.store(r0, r0)
    code.add(t2, t2, r0)
    code.add(r0, r0, 1)
    code.branch(r0, :less, t0, again)
    code.move(r0, t2)
  })

  subroutine
}

// A run in which a driver calls window_sum or window_fill.
type Case {
  title: Str,
  calls: Int,
  size: Int,
  period: Int,  // A power of two.
  is_marked: Bool = true,
  is_driver_marked: Bool = false,
  tree_size: Int = 1 << 16,
  is_profiled: Bool = false,
  stores: Bool = false,
  has_range: Bool = false,  // Whether the last word is protected. No call reaches it.
}

fn time(case: Case, divisor: Int) -> Bool {
  calls = case.calls / divisor
  var builder = Builder.new()
  callee = if case.stores {
    window_fill(edit builder, case.size, case.is_marked)
  } else {
    window_sum(edit builder, case.size, case.is_marked)
  }

  top = driver(edit builder, callee, case.period, case.is_driver_marked)
  options = Options { memory_size: case.period + case.size, tree_size: case.tree_size }
  var core = Core.new(builder.finish(), options)
  for address, edit word in core.memory() { word = u32(address) }
  if case.has_range { core.set_protected(options.memory_size - 1, 1) }

  start = Clock.monotonic()
  total = core.run(top, [0, u32(calls)], profiled: case.is_profiled).total()
  nanoseconds = (Clock.monotonic() - start).float_seconds() * 1e9 / F64(calls)

  var expected: u32 = 0
  for i in 0..calls {
    expected +%= u32.wrap(case.size * (i % case.period) + case.size * (case.size - 1) / 2)
  }

  is_right = core.registers()[2] == expected
  verdict = if is_right { "" } else { "  WRONG ANSWER" }
  Console.print(
    "{case.title.pad_end(44)}{nanoseconds.to_fixed(1).pad_start(9)} ns a call, {total.reused} of {calls} reused{verdict}"
  )
  is_right
}

fn main() -> u8 {
  divisor = if Env.args() is [text] { text.to_int() else 0 } else { 1 }
  if not 1 <= divisor <= 1000 {
    Log.line("the argument has to be from 1 to 1000")
    return 2
  }

  var is_right = true
  for case in [
    Case { title: "unmarked, 1 word", calls: 30_000_000, size: 1, period: 16, is_marked: false },
    Case { title: "hits, 1 word", calls: 30_000_000, size: 1, period: 16 },
    Case { title: "misses, 1 word", calls: 10_000_000, size: 1, period: 1 << 20 },
    Case {
      title: "hits among a million answers, 1 word",
      calls: 10_000_000,
      size: 1,
      period: 1 << 20,
      tree_size: 1 << 23,
    },
    Case { title: "unmarked, 200 words", calls: 500_000, size: 200, period: 16, is_marked: false },
    Case { title: "hits, 200 words", calls: 3_000_000, size: 200, period: 16 },
    Case {
      title: "hits inside a recording, 200 words",
      calls: 3_000_000,
      size: 200,
      period: 16,
      is_driver_marked: true,
    },
    Case { title: "misses, 200 words", calls: 300_000, size: 200, period: 1 << 16 },
    Case { title: "overflows, 1000 words", calls: 100_000, size: 1000, period: 16 },
    Case {
      title: "profiled, unmarked, 1 word",
      calls: 30_000_000,
      size: 1,
      period: 16,
      is_marked: false,
      is_profiled: true,
    },
    Case {
      title: "profiled hits, 1 word",
      calls: 30_000_000,
      size: 1,
      period: 16,
      is_profiled: true,
    },
    Case {
      title: "profiled misses, 1 word",
      calls: 10_000_000,
      size: 1,
      period: 1 << 20,
      is_profiled: true,
    },
    Case {
      title: "unmarked, 200 stores",
      calls: 500_000,
      size: 200,
      period: 16,
      is_marked: false,
      stores: true,
    },
    Case { title: "hits, 200 stores", calls: 3_000_000, size: 200, period: 16, stores: true },
    Case {
      title: "hits beside a protected word, 200 stores",
      calls: 3_000_000,
      size: 200,
      period: 16,
      stores: true,
      has_range: true,
    },
  ] {
    if not time(case, divisor) { is_right = false }
  }

  if is_right { 0 } else { 1 }
}
