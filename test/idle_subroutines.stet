// Checks, by the real clock, that subroutines with no stored calls cost the tree no time.

import recall { Builder, Core, Figures, Options, Report, Subroutine, TreeSize }
import recall/registers { r0, t0, t1 }

type Failed { expected: Text }

Failed is Shown {
  fn text(self) -> Text { "expected that {@expected}" }
}

fn check(holds: Bool, expected: Str) {
  if not holds { fail Failed { expected } }
}

// How the idle subroutines come to have no stored calls.
type Past = never_called | calls_dropped

// sweep(n) calls square on 0 to n - 1. The idle subroutines are marked, and the tree is empty.
type Setup { core: Core, square: Subroutine, sweep: Subroutine, idle: List<Subroutine> }

fn Setup.new(tree_size: TreeSize, idle_count: Size, past: Past) -> Setup {
  var builder = Builder.new(), idle = List<Subroutine>()
  square = builder.declare("square", marked: true)
  builder.define(square, (edit code) => code.multiply(r0, r0, r0))
  sweep = builder.declare("sweep")
  builder.define(sweep, (edit code) => {
    again = code.label()
    code.move(t1, r0)
    code.place(again)
    code.move(r0, t0)
    code.call(square)
    code.add(t0, t0, 1)
    code.branch(t0, :less, t1, again)
  })

  for number in 0..idle_count {
    subroutine = builder.declare("idle {number}", marked: true)
    builder.define(subroutine, (edit code) => code.add(r0, r0, 1))
    idle.push(subroutine)
  }

  call_each = builder.declare("call_each")
  builder.define(call_each, (edit code) => {
    for subroutine in idle { code.call(subroutine) }
  })

  var core = Core.new(builder.finish(), Options { tree_size })
  if past is :calls_dropped {
    // A small tree evicts most of these calls, and unmarking drops the rest.
    check(core.run(call_each).total().recorded == idle_count, "each has had a stored call")
    for subroutine in idle {
      core.set_marked(subroutine, false)
      core.set_marked(subroutine, true)
    }
  }

  Setup { core, square, sweep, idle }
}

fn Setup.figures_of_square(self, report: Report) -> Figures {
  profile = report.profile else panic("the run was asked for a profile")
  profile.figures(@square)
}

fn unmarking_beside_a_large_tree(past: Past) {
  var setup = Setup.new(1 << 20, 1000, past)
  _ = setup.core.run(setup.sweep, [300_000])

  start = Clock.monotonic()
  for subroutine in setup.idle {
    setup.core.set_marked(subroutine, false)
    check(Clock.monotonic() - start < 1s, "unmarking takes under a second in all")
  }

  check(not setup.idle.any(idle => setup.core.is_marked(idle)), "each is unmarked")
  report = setup.core.run(setup.sweep, [300_000], profiled: true)
  figures = setup.figures_of_square(report)
  check(figures.reused == 300_000 and figures.entries == 900_000, "every call is still stored")
}

// The best of three tries, since the machine may be busy.
fn time_of_misses(idle_count: Size, past: Past) -> Duration {
  var best: Duration = 24h
  for _ in 0..3 {
    var setup = Setup.new(12, idle_count, past)
    start = Clock.monotonic()
    report = setup.core.run(setup.sweep, [2_000_000], profiled: true)
    best = min(best, Clock.monotonic() - start)

    figures = setup.figures_of_square(report)
    check(figures.calls == 2_000_000 and report.total().recorded == 2_000_000, "all are recorded")
    check(figures.evicted == 1_999_996 and figures.entries == 12, "all but four are evicted")
  }

  best
}

fn making_room_beside_many_subroutines(past: Past) {
  alone = time_of_misses(0, past)
  crowded = time_of_misses(100_000, past)
  check(crowded < alone * 3, "{crowded} with idle subroutines is about the {alone} without")
}

fn main() {
  for past in Past.all {
    unmarking_beside_a_large_tree(past)
    making_room_beside_many_subroutines(past)
  }
}
