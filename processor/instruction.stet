// Instructions, in the decoded form that the core runs.

import ../registers { Register }

// The register file has the shared registers, then the running call's own, and then a zero.
internal const shared_count = 16
internal const local_count = 8
internal const zero_slot = shared_count + local_count

internal type Slot = u8 where it <= zero_slot

internal fn slot_of(register: Register) -> Slot { u8(Int(register)) }

internal table Opcode    | cycles: u8 {
  add                    | 1
  subtract               | 1
  multiply               | 3
  divide                 | 20
  remainder              | 20
  bit_and                | 1
  bit_or                 | 1
  bit_xor                | 1
  shift_left             | 1
  shift_right            | 1
  shift_right_signed     | 1
  load                   | 1
  store                  | 1
  input                  | 10
  output                 | 10
  branch_equal           | 1
  branch_not_equal       | 1
  branch_less            | 1
  branch_at_most         | 1
  branch_greater         | 1
  branch_at_least        | 1
  branch_signed_less     | 1
  branch_signed_at_least | 1
  call                   | 2
  leave                  | 2
}

// The right operand is always a register plus a constant, so that one opcode serves for both kinds
// of operand, and for an address with an offset. A register that isn't used is the zero slot.
internal data Instruction {
  opcode: Opcode,
  to: Slot = zero_slot,
  left: Slot = zero_slot,
  right: Slot = zero_slot,
  constant: u32 = 0,
  target: u32 = 0,  // The address that a branch goes to, or the number of the subroutine to call.

  // `decoded` works these out, so that the hot loop doesn't have to.
  cycles: u8 = 0,
  shared_uses: u32 = 0,  // Bit n is set if it reads rn, and bit 16 + n if it writes rn.
}

internal fn Instruction.decoded(self) -> Instruction {
  shared_uses = shared_bit(@left) | shared_bit(@right) | (shared_bit(@to) << shared_count)
  Instruction { ..self, cycles: @opcode.cycles, shared_uses }
}

fn shared_bit(slot: Slot) -> u32 {
  if slot < shared_count { u32(1) << slot } else { 0 }
}
