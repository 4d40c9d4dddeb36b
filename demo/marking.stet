// README.md's walk through profiling a program, marking what's costly and mending the mark.

import recall { Builder, Core, Subroutine }
import recall/registers { Register, r0, r4, t0, t7 }

type Example { core: Core, sweep: Subroutine, scale: Subroutine }

// sweep counts to 10,000 in r4, and calls scale on 16 different numbers. scale works in `scratch`,
// which it saves and restores.
fn build(scratch: Register) -> Example {
  var builder = Builder.new()
  scale = builder.declare("scale")
  builder.define(scale, (edit code) => {
    code.move(t7, scratch)
    code.multiply(scratch, r0, 1000)
    code.divide(r0, scratch, 7)
    code.move(scratch, t7)
  })

  sweep = builder.declare("sweep")
  builder.define(sweep, (edit code) => {
    again = code.label()
    code.move(r4, 0)
    code.place(again)
    code.bit_and(r0, r4, 15)
    code.call(scale)
    code.add(r4, r4, 1)
    code.branch(r4, :less, 10_000, again)
  })

  Example { core: Core.new(builder.finish()), sweep, scale }
}

fn print_profile(edit core: Core, subroutine: Subroutine) {
  report = core.run(subroutine, profiled: true)
  if report.profile is some(profile) { Console.print("{profile}") }
}

fn main() {
  var first = build(scratch: r4)
  print_profile(edit first.core, first.sweep)
  first.core.set_marked(first.scale, true)
  print_profile(edit first.core, first.sweep)

  var mended = build(scratch: t0)
  mended.core.set_marked(mended.scale, true)
  print_profile(edit mended.core, mended.sweep)
}
