// Definitions that begin with a copy of some code.

import ../recall { Builder, Code, Label, Subroutine }
import ../registers { r0 }
import ./helpers { plain, small_core }

const copied_labels = "g has labels in code copied from another subroutine"

// What `define` says of a definition, or none if it's accepted.
fn refusal(edit builder: Builder, subroutine: Subroutine, write: fn(edit Code)) -> Text? {
  builder.define(subroutine, write) catch error { return "{error}" }
  none
}

test "a label that was made after a copy isn't taken for one of the copy's" {
  var home = Builder.new(), copies = List<Code>(), labels = List<Label>()
  _ = plain(edit home, "f", (edit code) => {
    copies.push(code)
    labels.push(code.label())
    code.place(labels[0])
  })

  var builder = if each(true, false) { home } else { Builder.new() }
  g = builder.declare("g")
  jumps_to_own = each(false, true)
  expect refusal(edit builder, g, (edit code) => {
    code = copy copies[0]
    own = code.label()
    code.jump(if jumps_to_own { own } else { labels[0] })
    code.multiply(r0, r0, 100)
    code.place(if jumps_to_own { labels[0] } else { own })
  }) == copied_labels

  builder.define(g, (edit code) => code.add(r0, r0, 1))
  var core = small_core(builder)
  expect core.run(g, [9]).result == 10
}

// Counts round the copies or the labels that have been kept so far, by any definition.
type Pick = Int where 0 <= it < 4

type Step = keep_copy | take_copy(Pick) | make_label | place(Pick) | jump(Pick)

// Unlike a Label, this is never the same for two that were made apart.
data LabelId { definition: Int, serial: Int }

// What has been done to some code, and to whatever it was copied from.
data History { made: List<LabelId> = [], used: List<LabelId> = [] }

data Kept { copies: List<(Code, History)> = [], labels: List<(Label, LabelId)> = [] }

// Takes the steps of one definition, and returns the history of the code that it's left with.
fn Kept.write(edit self, edit code: Code, definition: Int, steps: [Step]) -> History {
  var history = History {}
  for step in steps {
    match step {
      :keep_copy => @copies.push((code, history))
      :take_copy(pick) => {
        if @copies.is_empty() { continue }
        (kept_code, kept_history) = @copies[pick % @copies.size]
        code = copy kept_code
        history = kept_history
      }
      :make_label => {
        id = LabelId { definition, serial: @labels.size }
        @labels.push((code.label(), id))
        history.made.push(id)
      }
      :place(pick) | :jump(pick) => {
        if @labels.is_empty() { continue }
        (label, id) = @labels[pick % @labels.size]
        if step is :place(_) { code.place(label) } else { code.jump(label) }
        history.used.push(id)
      }
    }
  }

  history
}

test "however code and labels are passed around, no label stands for another subroutine's" (
  definitions: List<List<Step>>,
) {
  shares_builder = each(true, false)
  var builder = Builder.new(), kept = Kept {}
  for definition, steps in definitions {
    if not shares_builder { builder = Builder.new() }
    var history = History {}
    error = refusal(edit builder, builder.declare("{definition}"), (edit code) => {
      history = kept.write(edit code, definition, steps)
    })

    // A label that this code never made could only stand for one that it did.
    if error is none {
      for id in history.used {
        expect history.made.has(id)
          or (history.made + [id]).all(label => label.definition == definition)
      }
    }
  }
}
