// Counts a run's cycles, of which it may skip far more than an Int can hold.
//
// The interpreter pays for each instruction out of its `cycles_left`. With a limit, skipped calls
// are paid for out of those too. With none, they aren't, and the meter adds them on.
//
// All that's only for the claims is defined in budget.stet.

part budget

pub type Cycles = Int where it >= 0

// A call that takes more cycles than the largest Int is counted as taking this many. That's enough
// to pass any limit, and to cap any figure that it's part of.
internal const too_many: u64 = 1 << 63

// A figure for a report, in which the largest Int means "at least".
internal fn capped(cycles: i128) -> Int { Int(min(cycles, Int.max_value())) }

internal type Meter {
  internal readonly limit: Cycles? = 0,
  skipped: i128 = 0,  // By this run, with no call counted as more than too_many.
  internal readonly budget: ProofOnly<Budget> = proof_only(first_budget()),
}
  claim @skipped >= 0 and @budget.suffices(@limit, @skipped)

internal fn Meter.new() -> Meter { Meter {} }

// Begins a run.
internal fn Meter.restart(edit self, limit: Cycles?) {
  claim @limit == limit and @budget == (old self).budget.for_run(limit)
  claim @budget.total == @allowance() + @budget.spare and @budget.longest == old @budget.longest
  claim @spec_reading(@allowance()) == 0

  @limit = limit
  @skipped = 0
  @budget = proof_only(@budget.for_run(limit))
}

// The `cycles_left` that a run starts with.
internal fn Meter.allowance(self) -> Cycles { @limit else Int.max_value() }

// The cycles so far, with the skipped ones. The difference between two readings is exact, or else
// it's at least too_many, and so is the truth.
internal fn Meter.reading(self, cycles_left: Int) -> i128 {
  claim result == @spec_reading(cycles_left)

  paid = i128(@allowance()) - cycles_left
  if @limit is none { paid + @skipped } else { paid }
}

// The cycles so far of the instructions that really ran.
internal fn Meter.executed(self, cycles_left: Int) -> Int { Int(@reading(cycles_left) - @skipped) }

internal fn Meter.can_skip(self, cycles: u64, cycles_left: Int) -> Bool {
  claim if @limit is none {
    result and @budget.spare >= @budget.longest
  } else {
    result == (cycles <= cycles_left) and @budget.spare == 0
  }

  @limit is none or i128(cycles) <= cycles_left
}

// Counts a skipped call, and returns the cycles that are left. `exact` is its cycles with no cap.
internal fn Meter.skip(
  edit self,
  cycles: u64,
  cycles_left: Int,
  exact: ProofOnly<SpecCycles>,
) -> Int {
  proved require 0 < exact.cycles <= @budget.longest and cycles == min(exact.cycles, too_many)
  proved require @limit is none or cycles <= cycles_left
  claim @has_limits_of(old self)
  claim result == if @limit is none { cycles_left } else { cycles_left - cycles }
  claim result + @budget.spare == cycles_left + old @budget.spare - exact.cycles
  claim @spec_reading(result) == (old self).spec_reading(cycles_left) + cycles
  claim @budget.longest == old @budget.longest * 2

  spec skips = skips_left(@skipped)
  proof fewer_skips_need_less(skips - cycles, skips - 1, @budget.longest * 2)
  @budget = proof_only(@budget.after_skip(@limit, exact.cycles))

  @skipped += cycles
  if @limit is none { cycles_left } else { cycles_left - Int(cycles) }
}
