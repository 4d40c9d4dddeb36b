// A program does what was written, however the Builder's values were passed around.

import sim
import tasks
import ../recall { Builder, Code, Label }
import ../registers { r0, t0 }
import ./helpers { plain, small_core }

test "a subroutine can begin with a copy of another's code" {
  var builder = Builder.new(), beginnings = List<Code>()
  add_one = plain(edit builder, "add_one", (edit code) => {
    // r0 becomes its absolute value.
    positive = code.label()
    code.branch(r0, :signed_at_least, 0, positive)
    code.subtract(r0, t0, r0)
    code.place(positive)
    beginnings.push(code)
    code.add(r0, r0, 1)
  })

  scale = plain(edit builder, "scale", (edit code) => {
    code = copy beginnings[0]
    code.multiply(r0, r0, 100)
  })

  var core = small_core(builder)
  argument = u32.wrap(each(5, -5))
  expect core.run(add_one, [argument]).result == 6
  expect core.run(scale, [argument]).result == 500
}

test "a mistake in copied code is blamed on the subroutine that's being defined" {
  var builder = Builder.new(), beginnings = List<Code>()
  _ = plain(edit builder, "first", (edit code) => beginnings.push(code))
  expect plain(edit builder, "second", (edit code) => {
    code = copy beginnings[0]
    code.jump(code.label())
  }) fails :label_never_placed("second")
}

fn panics(action: concurrent fn()) -> Bool {
  sim.allow_panics(1)
  tasks.isolated(() => action()) catch _ { return true }
  false
}

test "a core doesn't run its own subroutine in place of another builder's" {
  var first = Builder.new(), second = Builder.new()
  double = plain(edit first, "double", (edit code) => code.add(r0, r0, r0))
  _ = plain(edit second, "square", (edit code) => code.multiply(r0, r0, r0))
  expect panics(() => {
    var core = small_core(second) catch _ { return }
    _ = core.run(double, [10]) catch _ { return }
  })
}

test "a call of another builder's subroutine is refused" {
  var first = Builder.new(), second = Builder.new()
  double = plain(edit first, "double", (edit code) => code.add(r0, r0, r0))
  _ = plain(edit second, "square", (edit code) => code.multiply(r0, r0, r0))
  expect plain(edit second, "caller", (edit code) => code.call(double)) fails _
}

test "a label from another builder is refused" {
  var first = Builder.new(), second = Builder.new(), labels = List<Label>()
  _ = plain(edit first, "f", (edit code) => labels.push(code.label()))
  expect plain(edit second, "g", (edit code) => {
    code.place(code.label())
    code.jump(labels[0])
  }) fails :foreign_label("g")
}
