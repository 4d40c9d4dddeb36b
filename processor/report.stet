// What a run tells its caller.

pub data Report {
  result: u32,        // What's in r0.
  plain_cycles: Int,  // What the run takes on a core that remembers nothing.
}

pub type FaultReason = bad_address(u32) | no_device(u32) | divide_by_zero | too_deep | out_of_cycles

// The run stopped before an instruction, which has changed nothing.
pub data Fault {
  reason: FaultReason,
  subroutine: Text,
  instruction: Int,  // Counted from 0 at the start of the subroutine.
  report: Report,    // Of the run so far.
}

pub Fault is Shown {
  fn text(self) -> Text {
    problem = match @reason {
      :bad_address(address) => "address {address} is outside memory_size"
      :no_device(channel) => "no device answers on channel {channel}"
      :divide_by_zero => "division by zero"
      :too_deep => "calls are nested deeper than max_depth"
      :out_of_cycles => "the run needs more than max_cycles"
    }

    "{problem}, at instruction {@instruction} of {@subroutine}"
  }
}
