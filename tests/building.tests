// A subroutine or a label from one builder is never taken for one of another's.

import ../recall { Builder, Counts, Label, Subroutine }
import ../registers { r0 }
import ./helpers { MixUp, mix_up, panics, refusal, small_core, unmarked }

test "a core doesn't run its own subroutine in place of another builder's" {
  MixUp { builder, foreign_double, .. } = mix_up()
  expect panics(() => {
    var core = small_core(builder) catch _ { return }
    _ = core.run(foreign_double, [10]) catch _ { return }
  })
}

test "a call of another builder's subroutine is refused" {
  MixUp { builder, foreign_double, .. } = mix_up()
  var calling = copy builder
  expect unmarked(edit calling, "caller", (edit code) => {
    code.call(foreign_double)
  }) fails :foreign_subroutine("double")
}

test "a label from another builder is refused" {
  var first = Builder.new(), second = Builder.new(), labels = List<Label>()
  _ = unmarked(edit first, "f", (edit code) => labels.push(code.label()))
  expect unmarked(edit second, "g", (edit code) => {
    code.place(code.label())
    code.jump(labels[0])
  }) fails :foreign_label("g")
}

// A made-up subroutine. Its name decides its result, and it calls nothing.
type Kind = ant | bee | cat

type Written { builder: Builder, subroutines: List<Subroutine>, labels: List<Label> }

fn write_all(kinds: [Kind]) -> Written {
  var builder = Builder.new(), subroutines = List<Subroutine>(), labels = List<Label>()
  for kind in kinds {
    subroutines.push(unmarked(edit builder, kind.name, (edit code) => {
      labels.push(code.label())
      code.move(r0, Int(kind))
    }))
  }

  Written { builder, subroutines, labels }
}

test "whichever builder a subroutine or a label came from, it's never taken for another" (
  ours: List<Kind>,
  theirs: List<Kind>,
) {
  here = write_all(ours.first_items(3))
  there = write_all(theirs.first_items(4))
  var core = small_core(here.builder)
  for at, subroutine in there.subroutines {
    is_ours_too = ours.first_items(3).get(at) == theirs[at]
    if is_ours_too {
      report = core.run(subroutine)
      expect report.result == Int(theirs[at]) and report.counts(subroutine) == Counts {}
    } else {
      expect panics(() => {
        var own_core = copy core
        _ = own_core.run(subroutine) catch _ { return }
      })

      if here.subroutines.first() is some(own) {
        report = core.run(own)
        expect panics(() => { _ = report.counts(subroutine) })
      }
    }

    var calling = copy here.builder
    caller: Subroutine? = unmarked(
      edit calling,
      "caller",
      (edit code) => code.call(subroutine),
    ) catch _ {
      none
    }

    expect (caller is not none) == is_ours_too
    if caller is some(built) {
      var calling_core = small_core(calling)
      expect calling_core.run(built).result == Int(theirs[at])
    }

    // This builder has yet to define our subroutines.
    var blank = Builder.new()
    declared = ours.first_items(3).map(kind => blank.declare(kind.name))
    var attempt = copy blank
    expect (refusal(edit attempt, subroutine, (edit code) => code.leave()) is none) == is_ours_too
    for position, own in declared {
      attempt = copy blank
      error = refusal(edit attempt, own, (edit code) => {
        code.place(code.label())
        code.jump(there.labels[at])
      })

      expect (error is none) == (is_ours_too and position == at)
    }
  }
}
