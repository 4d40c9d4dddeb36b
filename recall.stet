// A simulated processor that remembers what its marked subroutines read and wrote, and skips a
// later call whose inputs match.

pub module

import ./processor/program

pub type Builder = program.Builder
pub type BuildError = program.BuildError
pub type Code = program.Code
pub type Condition = program.Condition
pub type Label = program.Label
pub type Program = program.Program
pub type Subroutine = program.Subroutine
