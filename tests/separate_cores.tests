// Cores that come from one core, or from one builder, share nothing.

import ../recall { Builder, Core, Report }
import ./helpers { add_square, panics, unmarked }

fn is_reused(report: Report) -> Bool { report.total().reused == 1 and report.cycles() == 3 }

fn is_recorded(report: Report) -> Bool { report.total().recorded == 1 and report.cycles() == 7 }

test "a copy of a core starts with its stored calls, and then goes its own way" {
  var builder = Builder.new()
  square = add_square(edit builder)
  var core = Core.new(builder.finish())
  _ = core.run(square, [3])

  var copied = copy core
  expect is_reused(copied.run(square, [3])) and is_recorded(copied.run(square, [4]))
  copied.set_marked(square, false)
  expect is_reused(core.run(square, [3])) and is_recorded(core.run(square, [4]))
}

test "a builder can be added to after it's finished, and an earlier core doesn't change" {
  var builder = Builder.new()
  square = add_square(edit builder)
  var first = Core.new(builder.finish())
  fourth = unmarked(edit builder, "fourth", (edit code) => {
    code.call(square)
    code.call(square)
  })

  var second = Core.new(builder.finish())
  report = second.run(fourth, [3])
  expect report.result == 81 and report.total().recorded == 2
  expect report.plain_cycles == 16 and report.net_cycles_saved() == -3

  expect first.run(square, [5]).result == 25
  expect panics(() => {
    var own_core = copy first
    _ = own_core.run(fourth, [3]) catch _ { return }
  })
}
