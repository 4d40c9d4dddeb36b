// What a run tells its caller.

import ./profile { Profile }
import ./program { Subroutine }

pub data Report {
  result: u32,                  // What's in r0.
  plain_cycles: Int,            // What the run takes on a core that remembers nothing.
  executed_cycles: Int,         // What the instructions that weren't skipped took.
  by_subroutine: List<Counts>,  // In the order they were declared.
  names: Frozen<List<Text>>,    // Of the subroutines, in the same order.

  // Whether the true plain cycles were more than the largest Int. If so, a figure that doesn't fit
  // is the largest Int, which means "at least", and a net saving from one is an "at least" too.
  is_capped: Bool,
  profile: Profile? = none,  // If the run was asked for one.
}

// What became of a run's marked calls. Each one that returns is counted in exactly one of the four
// ways. The calls inside a skipped call never happen, so they aren't counted.
pub data Counts {
  calls: Int = 0,
  reused: Int = 0,
  recorded: Int = 0,
  touched_device: Int = 0,
  overflowed: Int = 0,
  skipped_cycles: Int = 0,   // What the reused calls would have taken.
  overhead_cycles: Int = 0,  // Spent searching the tree, and applying saved writes.
}

// It's negative if remembering cost more than it saved.
pub fn Counts.net_cycles_saved(self) -> Int { @skipped_cycles - @overhead_cycles }

pub fn Report.net_cycles_saved(self) -> Int { @total().net_cycles_saved() }

// What the run took on this core. It's always exact.
pub fn Report.cycles(self) -> Int { @executed_cycles + @total().overhead_cycles }

pub fn Report.counts(self, subroutine: Subroutine) -> Counts {
  require subroutine.is_among(@names), "the subroutine has to be from the program that was run"

  @by_subroutine[subroutine.number]
}

pub fn Report.total(self) -> Counts {
  var total = Counts {}
  for counts in @by_subroutine {
    total.calls += counts.calls
    total.reused += counts.reused
    total.recorded += counts.recorded
    total.touched_device += counts.touched_device
    total.overflowed += counts.overflowed
    total.skipped_cycles = total.skipped_cycles.saturating_add(counts.skipped_cycles)
    total.overhead_cycles += counts.overhead_cycles
  }

  total
}

pub type FaultReason =
  | bad_address(u32)
  | protected_address(u32)
  | no_device(u32)
  | divide_by_zero
  | too_deep
  | out_of_cycles

// The run stopped before an instruction, which has changed nothing.
pub data Fault {
  reason: FaultReason,
  subroutine: Text,
  instruction: Int,  // Counted from 0 at the start of the subroutine.
  report: Report,    // Of the run so far.
}

pub Fault is Shown {
  fn text(self) -> Text {
    problem = match @reason {
      :bad_address(address) => "address {address} is outside memory_size"
      :protected_address(address) => "address {address} is protected"
      :no_device(channel) => "no device answers on channel {channel}"
      :divide_by_zero => "division by zero"
      :too_deep => "calls are nested deeper than max_depth"
      :out_of_cycles => "the run needs more than max_cycles"
    }

    "{problem}, at instruction {@instruction} of {@subroutine}"
  }
}
