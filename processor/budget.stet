// How the claims account for a run's cycles. None of this is built.
//
// The plain processor always has a limit. For a run with none, the claims give it a budget that it
// can't use up: the interpreter's cycles, and enough spare ones for all that the run could skip.

part of meter

// A number of cycles in a claim, which can be of any size.
internal spec data SpecCycles { cycles: Int }

internal spec data Budget {
  total: Int,    // What the plain processor starts this run with.
  spare: Int,    // What it has left, beyond the interpreter's `cycles_left`.
  longest: Int,  // No call so far, in any run, has taken more than this.
}

// Until something is skipped, a call can take no more than the `cycles_left` that its run began
// with.
spec fn first_budget() -> Budget { Budget { total: 0, spare: 0, longest: Int.max_value() } }

// The budget that the next run starts with.
internal spec fn Budget.for_run(self, limit: Cycles?) -> Budget {
  spare = if limit is none { enough_for(skips_left(0), @longest) } else { 0 }
  Budget { ..self, total: (limit else Int.max_value()) + spare, spare }
}

// A skip doubles `longest`. A call that's under way could already take that long, and the skip adds
// to it a stored call, which may take as long again.
spec fn Budget.after_skip(self, limit: Cycles?, cycles: Int) -> Budget {
  spare = if limit is none { @spare - cycles } else { @spare }
  Budget { ..self, spare, longest: @longest * 2 }
}

// Whether a run with no limit has spare cycles for all that it could still skip. One with a limit
// has none, so that it stops where the plain processor does.
spec fn Budget.suffices(self, limit: Cycles?, skipped: Int) -> Bool {
  @longest >= Int.max_value()
    and if limit is none {
      @spare >= enough_for(skips_left(skipped), @longest)
    } else {
      @spare == 0
    }
}

// A run can make no more skips than this, since each adds at least 1 to the meter's i128.
spec fn skips_left(skipped: Int) -> Int { i128.max_value() - skipped }

// Enough cycles for this many skips and one more, if each is as long as `longest` is by then.
spec fn enough_for(skips: Int, longest: Int) -> Int {
  opaque

  decreases max(skips, 0)
  claim if longest >= 0 { result >= longest }

  if skips <= 0 { longest } else { longest + enough_for(skips - 1, longest * 2) }
}

proof fn fewer_skips_need_less(fewer: Int, skips: Int, longest: Int) {
  require fewer <= skips, longest >= 0
  decreases max(skips, 0)
  claim enough_for(fewer, longest) <= enough_for(skips, longest)

  if fewer > 0 { fewer_skips_need_less(fewer - 1, skips - 1, longest * 2) }
}

// Whether the run's limit and the plain processor's are as they were.
internal spec fn Meter.has_limits_of(self, earlier: Meter) -> Bool {
  @limit == earlier.limit and @budget.total == earlier.budget.total
}

// What `Meter.reading` has to return.
internal spec fn Meter.spec_reading(self, cycles_left: Int) -> Int {
  @allowance() - cycles_left + if @limit is none { @skipped } else { 0 }
}

// Whether the meter can time a stretch of the run, which began at the reading `began`, when the
// plain processor had `plain_left` cycles left. Its count has to be exact, or else at least
// too_many and no more than the truth. The stretch has to fit in `longest`, even if it uses up
// `cycles_left`.
internal spec fn Meter.measures(self, began: Int, plain_left: Int, cycles_left: Int) -> Bool {
  counted = @spec_reading(cycles_left) - began
  exact = plain_left - (cycles_left + @budget.spare)
  0 <= counted <= exact
    and (counted == exact or counted >= too_many)
    and exact + cycles_left <= @budget.longest
}
