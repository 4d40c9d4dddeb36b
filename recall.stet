// A simulated processor that remembers what its marked subroutines read and wrote, and skips a
// later call whose inputs match.

pub module

import ./devices { Devices, NoDevices }
import ./processor/machine { Machine }
import ./processor/meter
import ./processor/options
import ./processor/profile
import ./processor/program
import ./processor/report
import ./processor/state
import ./processor/tree

pub type Builder = program.Builder
pub type BuildError = program.BuildError
pub type Code = program.Code
pub type Condition = program.Condition
pub type Label = program.Label
pub type Program = program.Program
pub type Subroutine = program.Subroutine

pub type Counts = report.Counts
pub type Fault = report.Fault
pub type FaultReason = report.FaultReason
pub type Report = report.Report

pub type Difference = profile.Difference
pub type Figures = profile.Figures
pub type Place = profile.Place
pub type Profile = profile.Profile

pub type AddressRange = state.AddressRange
pub type Cycles = meter.Cycles
pub type Depth = options.Depth
pub type MemorySize = state.MemorySize
pub type Options = options.Options
pub type TreeSize = tree.TreeSize

// Its registers and memory start at 0. They last from one run to the next, as its past calls do.
pub type Core { inside: Machine }

pub fn Core.new(take to_run: Program, options: Options = Options {}) -> Core {
  Core { inside: Machine.new(to_run, options) }
}

// The shared registers, r0 to r15. They may be changed between runs, and so may memory.
pub fn Core.registers(self) -> edit [u32] { @inside.registers() }

pub fn Core.memory(self) -> edit [u32] { @inside.memory() }

// Whether this core records and reuses a subroutine's calls. It starts with the declared marks.
pub fn Core.is_marked(self, subroutine: Subroutine) -> Bool { @inside.is_marked(subroutine) }

// Marks or unmarks a subroutine, on this core alone. Unmarking drops its stored calls. Every other
// call stays, even one that called it.
pub fn Core.set_marked(edit self, subroutine: Subroutine, is_marked: Bool) {
  @inside.set_marked(subroutine, is_marked)
}

// The words of memory that no run may store to. There are none at first.
pub fn Core.protected(self) -> AddressRange { @inside.protected }

// Protects `size` words from the address `first`, in place of any others, on this core alone. They
// have to lie within memory. They may still be changed through `memory`.
pub fn Core.set_protected(edit self, first: Int, size: Int) { @inside.set_protected(first, size) }

// Puts the arguments in r0, r1 and so on, and calls a subroutine. After a fault the registers and
// memory are as the program left them, and the core can run again.
//
// Skipped cycles count toward `max_cycles`, so a run stops just where it would without reuse.
// With none, it never runs out of cycles, but its report may be capped.
//
// If it's `profiled`, its report has a profile, even after a fault. Nothing else changes.
pub fn Core.run(
  edit self,
  subroutine: Subroutine,
  arguments: [u32] = [],
  max_cycles: Cycles? = none,
  profiled: Bool = false,
) -> Report fails Fault {
  var attached = NoDevices {}
  @run_with(edit attached, subroutine, arguments, max_cycles, profiled)
}

// The same, for a program that uses `input` or `output`.
pub fn Core.run_with(
  edit self,
  edit attached: any Devices,
  subroutine: Subroutine,
  arguments: [u32] = [],
  max_cycles: Cycles? = none,
  profiled: Bool = false,
) -> Report fails Fault {
  require arguments.size <= 16

  @inside.run(edit attached, subroutine, arguments, max_cycles, profiled)
}
