// The processor's registers, each of which holds a 32-bit word, and its other operands.

pub module

// Every call shares r0 to r15, so they carry arguments and results, and they're recorded.
//
// Each call has its own t0 to t7. They start at 0, keep their values across nested calls, and
// vanish on return. They're never recorded, so a subroutine that keeps its work in them, and not on
// a stack in memory, can be reused at any depth.
pub type Register =
  | r0
  | r1
  | r2
  | r3
  | r4
  | r5
  | r6
  | r7
  | r8
  | r9
  | r10
  | r11
  | r12
  | r13
  | r14
  | r15
  | t0
  | t1
  | t2
  | t3
  | t4
  | t5
  | t6
  | t7

pub const r0: Register = :r0
pub const r1: Register = :r1
pub const r2: Register = :r2
pub const r3: Register = :r3
pub const r4: Register = :r4
pub const r5: Register = :r5
pub const r6: Register = :r6
pub const r7: Register = :r7
pub const r8: Register = :r8
pub const r9: Register = :r9
pub const r10: Register = :r10
pub const r11: Register = :r11
pub const r12: Register = :r12
pub const r13: Register = :r13
pub const r14: Register = :r14
pub const r15: Register = :r15
pub const t0: Register = :t0
pub const t1: Register = :t1
pub const t2: Register = :t2
pub const t3: Register = :t3
pub const t4: Register = :t4
pub const t5: Register = :t5
pub const t6: Register = :t6
pub const t7: Register = :t7

// An instruction's last operand: a Register, or a constant from -2^31 to 2^32 - 1.
pub trait Operand { source(self) -> Source }

pub type Source = register(Register) | constant(Int)

pub Register is Operand {
  fn source(self) -> Source { :register(self) }
}

pub Int is Operand {
  fn source(self) -> Source { :constant(self) }
}

pub u32 is Operand {
  fn source(self) -> Source { :constant(self) }
}
