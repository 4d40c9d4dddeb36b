// Definitions that begin with a copy of some code.

import ../recall { Builder, Code, Label, Subroutine }
import ../registers { r0 }
import ./helpers { plain, small_core }

const copied_labels = "g has labels in code copied from another subroutine"

// What `define` says of a definition, or none if it's accepted.
fn refusal(edit builder: Builder, subroutine: Subroutine, write: fn(edit Code)) -> Text? {
  builder.define(subroutine, write) catch error { return "{error}" }
  none
}

test "a label that was made after a copy isn't taken for one of the copy's" {
  var home = Builder.new(), copies = List<Code>(), labels = List<Label>()
  _ = plain(edit home, "f", (edit code) => {
    copies.push(code)
    labels.push(code.label())
    code.place(labels[0])
  })

  var builder = if each(true, false) { home } else { Builder.new() }
  g = builder.declare("g")
  jumps_to_own = each(false, true)
  expect refusal(edit builder, g, (edit code) => {
    code = copy copies[0]
    own = code.label()
    code.jump(if jumps_to_own { own } else { labels[0] })
    code.multiply(r0, r0, 100)
    code.place(if jumps_to_own { labels[0] } else { own })
  }) == copied_labels

  builder.define(g, (edit code) => code.add(r0, r0, 1))
  var core = small_core(builder)
  expect core.run(g, [9]).result == 10
}
