// Definitions that begin with a copy of some code.

import ../recall { Builder, Code, Label, Subroutine }
import ../registers { r0, t0 }
import ./helpers { refusal, small_core, unmarked }

const copied_labels = "g has labels in code copied from another subroutine"

test "a subroutine can begin with a copy of another's code" {
  var builder = Builder.new(), beginnings = List<Code>()
  add_one = unmarked(edit builder, "add_one", (edit code) => {
    // r0 becomes its absolute value, with no label.
    code.shift_right_signed(t0, r0, 31)
    code.bit_xor(r0, r0, t0)
    code.subtract(r0, r0, t0)
    beginnings.push(code)
    code.add(r0, r0, 1)
  })

  scale = unmarked(edit builder, "scale", (edit code) => {
    code = copy beginnings[0]
    code.multiply(r0, r0, 100)
  })

  var core = small_core(builder)
  argument = u32.wrap(each(5, -5))
  expect core.run(add_one, [argument]).result == 6
  expect core.run(scale, [argument]).result == 500
}

test "a mistake in copied code is blamed on the subroutine that's being defined" {
  var builder = Builder.new(), beginnings = List<Code>()
  _ = unmarked(edit builder, "first", (edit code) => beginnings.push(code))
  expect unmarked(edit builder, "second", (edit code) => {
    code = copy beginnings[0]
    code.jump(code.label())
  }) fails :label_never_placed("second")
}

test "a label that was made after a copy isn't taken for one of the copy's" {
  var home = Builder.new(), copies = List<Code>(), labels = List<Label>()
  _ = unmarked(edit home, "f", (edit code) => {
    copies.push(code)
    labels.push(code.label())
    code.place(labels[0])
  })

  var builder = if each(true, false) { home } else { Builder.new() }
  g = builder.declare("g")
  jumps_to_own = each(false, true)
  expect refusal(edit builder, g, (edit code) => {
    code = copy copies[0]
    own = code.label()
    code.jump(if jumps_to_own { own } else { labels[0] })
    code.multiply(r0, r0, 100)
    code.place(if jumps_to_own { labels[0] } else { own })
  }) == copied_labels

  builder.define(g, (edit code) => code.add(r0, r0, 1))
  var core = small_core(builder)
  expect core.run(g, [9]).result == 10
}

test "another subroutine's code is refused with any label, even one that's never used" {
  var builder = Builder.new(), copies = List<Code>()
  is_made_before = each(true, false)
  _ = unmarked(edit builder, "f", (edit code) => {
    if is_made_before { code.place(code.label()) }
    copies.push(code)
  })

  expect refusal(edit builder, builder.declare("g"), (edit code) => {
    code = copy copies[0]
    if not is_made_before { _ = code.label() }
  }) == copied_labels
}

test "a subroutine of the same name in another place is another subroutine" {
  var builder = Builder.new(), copies = List<Code>()
  _ = unmarked(edit builder, "g", (edit code) => {
    code.place(code.label())
    copies.push(code)
  })

  expect unmarked(edit builder, "g", (edit code) => { code = copy copies[0] }) fails :copied_labels(
    "g"
  )
}

test "any other mistake is reported before labels in copied code" {
  var builder = Builder.new(), other = Builder.new(), copies = List<Code>(), labels = List<Label>()
  stranger = other.declare("stranger")
  f = unmarked(edit builder, "f", (edit code) => {
    copies.push(code)
    labels.push(code.label())
    code.place(labels[0])
    copies.push(code)
  })

  g = builder.declare("g")
  expect refusal(edit builder, g, (edit code) => {
    code = copy copies[0]
    code.jump(labels[0])
  }) == "g uses another subroutine's label"

  expect builder.define(g, (edit code) => {
    code = copy copies[1]
    code.place(labels[0])
  }) fails :label_placed_twice("g")

  expect builder.define(g, (edit code) => {
    code = copy copies[1]
    code.move(r0, 1 << 32)
  }) fails :constant_too_wide("g", _)

  expect builder.define(g, (edit code) => {
    code = copy copies[1]
    code.call(stranger)
  }) fails :foreign_subroutine("stranger")

  builder.define(g, (edit code) => code.leave())
  expect builder.define(f, (edit code) => { code = copy copies[1] }) fails :defined_twice("f")
  expect builder.define(g, (edit code) => { code = copy copies[1] }) fails :defined_twice("g")
}

test "a copy with no labels works, even if the original goes on to make one" {
  var builder = Builder.new(), copies = List<Code>()
  f = unmarked(edit builder, "f", (edit code) => {
    code.add(r0, r0, 1)
    copies.push(code)
    code.place(code.label())
  })

  g = unmarked(edit builder, "g", (edit code) => {
    code = copy copies[0]
    code.multiply(r0, r0, 100)
  })

  var core = small_core(builder)
  expect core.run(f, [9]).result == 10 and core.run(g, [9]).result == 1000
}

test "a subroutine can go back to a copy of its own code, with its labels" {
  var builder = Builder.new()
  g = unmarked(edit builder, "g", (edit code) => {
    end = code.label()
    code.jump(end)
    earlier = copy code
    code.multiply(r0, r0, 7)
    code = copy earlier
    code.multiply(r0, r0, 100)
    code.place(end)
    code.add(r0, r0, 1)
  })

  var core = small_core(builder)
  expect core.run(g, [9]).result == 10
}

// Counts round the copies or the labels that have been kept so far, by any definition.
type Pick = Int where 0 <= it < 4

type Step = keep_copy | take_copy(Pick) | make_label | place(Pick) | jump(Pick)

// Unlike a Label, this is never the same for two that were made apart.
data LabelId { definition: Int, serial: Int }

// What has been done to some code, and to whatever it was copied from.
data History { begun_by: Int, made: List<LabelId> = [], used: List<LabelId> = [] }

data Kept { copies: List<(Code, History)> = [], labels: List<(Label, LabelId)> = [] }

// Takes the steps of one definition, and returns the history of the code that it's left with.
fn Kept.write(edit self, edit code: Code, definition: Int, steps: [Step]) -> History {
  var history = History { begun_by: definition }
  for step in steps {
    match step {
      :keep_copy => @copies.push((code, history))
      :take_copy(pick) => {
        if @copies.is_empty() { continue }
        (kept_code, kept_history) = @copies[pick % @copies.size]
        code = copy kept_code
        history = kept_history
      }
      :make_label => {
        id = LabelId { definition, serial: @labels.size }
        @labels.push((code.label(), id))
        history.made.push(id)
      }
      :place(pick) | :jump(pick) => {
        if @labels.is_empty() { continue }
        (label, id) = @labels[pick % @labels.size]
        if step is :place(_) { code.place(label) } else { code.jump(label) }
        history.used.push(id)
      }
    }
  }

  history
}

test "however code and labels are passed around, no label stands for another subroutine's" (
  definitions: List<List<Step>>,
) {
  shares_builder = each(true, false)
  var builder = Builder.new(), kept = Kept {}
  for definition, steps in definitions {
    if not shares_builder { builder = Builder.new() }
    var history = History { begun_by: definition }
    error = refusal(edit builder, builder.declare("{definition}"), (edit code) => {
      history = kept.write(edit code, definition, steps)
    })

    // A label that this code never made could only stand for one that it did.
    if error is none {
      for id in history.used {
        expect history.made.has(id)
          or (history.made + [id]).all(label => label.definition == definition)
      }
    }

    // Code that uses no label can have no other mistake.
    has_copied_labels = history.begun_by != definition and not history.made.is_empty()
    if has_copied_labels { expect error is not none }
    if history.used.is_empty() { expect (error is not none) == has_copied_labels }
  }
}
