// How a mistake in a program is worded, and which one is reported if there are several.

import ../recall { Builder, Code }
import ../registers { r0 }
import ./helpers { refusal, small_core }

type Mistake = unplaced_label | label_placed_twice | wide_constant | foreign_call

fn make_mistake(edit code: Code, mistake: Mistake) {
  match mistake {
    :unplaced_label => code.jump(code.label())
    :label_placed_twice => {
      label = code.label()
      code.place(label)
      code.place(label)
    }
    :wide_constant => code.move(r0, 4_294_967_296)
    :foreign_call => {
      var other = Builder.new()
      code.call(other.declare("h"))
    }
  }
}

// What `define` says of an f that makes these mistakes, in this order.
fn error_for(mistakes: [Mistake]) -> Text? {
  var builder = Builder.new()
  refusal(edit builder, builder.declare("f"), (edit code) => {
    for mistake in mistakes { make_mistake(edit code, mistake) }
  })
}

test "a subroutine that isn't defined just once is named" {
  var builder = Builder.new(), message = ""
  f = builder.declare("f")
  _ = builder.finish() catch error { message = "{error}" }
  expect message == "f is declared but never defined"

  builder.define(f, (edit code) => code.leave())
  expect refusal(edit builder, f, (edit code) => code.leave()) == "f is defined twice"
}

test "each mistake in a definition has its own wording" {
  expect error_for([:unplaced_label]) == "f branches to a label that it never places"
  expect error_for([:label_placed_twice]) == "f places a label twice"
  expect error_for([:wide_constant]) == "f uses 4294967296, which doesn't fit in 32 bits"
  expect error_for([:foreign_call]) == "h was declared by another builder"
}

test "the first mistake in an instruction is reported, then an unplaced label, then a call" {
  expect error_for([:label_placed_twice, :wide_constant]) == error_for([:label_placed_twice])
  expect error_for([:wide_constant, :label_placed_twice]) == error_for([:wide_constant])
  expect error_for([:unplaced_label, :wide_constant]) == error_for([:wide_constant])
  expect error_for([:foreign_call, :unplaced_label]) == error_for([:unplaced_label])
}

type OwnError { number: Int }

test "a writer's own error is passed on, and none of its code is kept" {
  var builder = Builder.new()
  f = builder.declare("f")
  expect builder.define(f, (edit code) => {
    code.multiply(r0, r0, 100)
    fail OwnError { number: 7 }
  }) fails OwnError { number: 7 }

  builder.define(f, (edit code) => code.add(r0, r0, 1))
  var core = small_core(builder)
  report = core.run(f, [9])
  expect report.result == 10 and report.cycles() == 3
}
