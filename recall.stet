// A simulated processor that remembers what its marked subroutines read and wrote, and skips a
// later call whose inputs match.

pub module

import ./processor/core
import ./processor/program
import ./processor/report
import ./processor/state

pub type Depth = core.Depth

pub type MemorySize = state.MemorySize

pub type Cycles = core.Cycles

pub type Builder = program.Builder
pub type BuildError = program.BuildError
pub type Code = program.Code
pub type Condition = program.Condition
pub type Label = program.Label
pub type Program = program.Program
pub type Subroutine = program.Subroutine

pub type Core = core.Core
pub type Options = core.Options

pub type Fault = report.Fault
pub type FaultReason = report.FaultReason
pub type Report = report.Report
