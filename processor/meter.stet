// Counts a run's cycles, of which it may skip far more than an Int can hold.
//
// The interpreter pays for each instruction out of its `cycles_left`. With a limit, skipped calls
// are paid for out of those too. With none, they aren't.

pub type Cycles = Int where it >= 0

// A call that takes more cycles than the largest Int is counted as taking this many. That's enough
// to pass any limit, and to cap any figure that it's part of.
internal const too_many: u64 = 1 << 63

// A figure for a report, in which the largest Int means "at least".
internal fn capped(cycles: i128) -> Int { Int(min(cycles, Int.max_value())) }

// A number of cycles of any size.
internal spec data Total { cycles: Int }

internal type Meter {
  internal readonly limit: Cycles? = 0,
  skipped: i128 = 0,  // By this run, with no call counted as more than too_many.

  // The plain processor always has a limit. For a run with none, the claims give it a budget that
  // it can't use up, so it has some spare cycles beyond the interpreter's.
  internal readonly budget: ProofOnly<Total> = proof_only(Total { cycles: 0 }),
  internal readonly spare: ProofOnly<Total> = proof_only(Total { cycles: 0 }),

  // No call so far, in any run, has taken more than this.
  internal readonly longest: ProofOnly<Total> = proof_only(Total { cycles: Int.max_value() }),
}
  claim @skipped >= 0 and @longest.cycles >= Int.max_value()
  claim if @limit is none {
    @spare.cycles >= enough_for(i128.max_value() - @skipped, @longest.cycles)
  } else {
    @spare.cycles == 0
  }

// Enough cycles for this many skips and one more, if each is of the longest call so far, and so
// doubles how long a call can be.
spec fn enough_for(skips: Int, longest: Int) -> Int {
  opaque

  decreases max(skips, 0)
  claim if longest >= 0 { result >= longest }

  if skips <= 0 { longest } else { longest + enough_for(skips - 1, longest * 2) }
}

proof fn fewer_skips_need_less(fewer: Int, skips: Int, longest: Int) {
  require fewer <= skips, longest >= 0
  decreases max(skips, 0)
  claim enough_for(fewer, longest) <= enough_for(skips, longest)

  if fewer > 0 { fewer_skips_need_less(fewer - 1, skips - 1, longest * 2) }
}

// The cycles that the claims give the plain processor, for the next run.
internal spec fn Meter.budget_for(self, limit: Cycles?) -> Int {
  limit else (Int.max_value() + enough_for(i128.max_value(), @longest.cycles))
}

internal fn Meter.new() -> Meter { Meter {} }

// Begins a run.
internal fn Meter.restart(edit self, limit: Cycles?) {
  claim @limit == limit and @longest == old @longest
  claim @budget.cycles == (old self).budget_for(limit) == @allowance() + @spare.cycles
  claim @time(@allowance()) == 0

  @limit = limit
  @skipped = 0
  @budget = proof_only(Total { cycles: (old self).budget_for(limit) })
  @spare = proof_only(Total { cycles: @budget.cycles - (limit else Int.max_value()) })
}

// The `cycles_left` that a run starts with.
internal fn Meter.allowance(self) -> Cycles { @limit else Int.max_value() }

// The cycles so far, with the skipped ones. The difference between two readings is exact, or else
// it's at least too_many, and so is the truth.
internal fn Meter.now(self, cycles_left: Int) -> i128 {
  claim result == @time(cycles_left)

  paid = i128(@allowance()) - cycles_left
  if @limit is none { paid + @skipped } else { paid }
}

internal spec fn Meter.time(self, cycles_left: Int) -> Int {
  @allowance() - cycles_left + if @limit is none { @skipped } else { 0 }
}

// Whether that's so of a reading from when the plain processor had `plain_left` cycles left.
internal spec fn Meter.measures(self, began: Int, plain_left: Int, cycles_left: Int) -> Bool {
  counted = @time(cycles_left) - began
  exact = plain_left - (cycles_left + @spare.cycles)
  0 <= counted <= exact
    and (counted == exact or counted >= too_many)
    and exact + cycles_left <= @longest.cycles
}

// The cycles so far of the instructions that really ran.
internal fn Meter.executed(self, cycles_left: Int) -> Int { Int(@now(cycles_left) - @skipped) }

internal fn Meter.can_skip(self, cycles: u64, cycles_left: Int) -> Bool {
  claim if @limit is none {
    result and @spare.cycles >= @longest.cycles
  } else {
    result == (cycles <= cycles_left) and @spare.cycles == 0
  }

  @limit is none or i128(cycles) <= cycles_left
}

// Counts a skipped call, and returns the cycles that are left.
internal fn Meter.skip(edit self, cycles: u64, cycles_left: Int, exact: ProofOnly<Total>) -> Int {
  proved require 0 < exact.cycles <= @longest.cycles and cycles == min(exact.cycles, too_many)
  proved require @limit is none or cycles <= cycles_left
  claim @limit == old @limit and @budget == old @budget
  claim result == if @limit is none { cycles_left } else { cycles_left - cycles }
  claim result + @spare.cycles == cycles_left + old @spare.cycles - exact.cycles
  claim @time(result) == (old self).time(cycles_left) + cycles
  claim @longest.cycles == old @longest.cycles * 2

  spec skips = i128.max_value() - @skipped
  spec longest = @longest.cycles
  @skipped += cycles
  @longest = proof_only(Total { cycles: longest * 2 })
  if @limit is not none { return cycles_left - Int(cycles) }

  @spare = proof_only(Total { cycles: @spare.cycles - exact.cycles })
  proof fewer_skips_need_less(skips - cycles, skips - 1, longest * 2)
  cycles_left
}
