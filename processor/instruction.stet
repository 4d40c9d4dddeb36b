// Instructions, in the decoded form that the core runs.

import ../registers { Register }

// The register file has the shared registers, then the running call's own, and then a zero.
internal const shared_count = 16
internal const local_count = 8
internal const zero_slot = shared_count + local_count

internal type Slot = u8 where it <= zero_slot

internal fn slot_of(register: Register) -> Slot { u8(Int(register)) }

internal table Opcode    | cycles: u8 | has_result: Bool | is_branch: Bool {
  add                    | 1          | true             | false
  subtract               | 1          | true             | false
  multiply               | 3          | true             | false
  divide                 | 20         | true             | false
  remainder              | 20         | true             | false
  bit_and                | 1          | true             | false
  bit_or                 | 1          | true             | false
  bit_xor                | 1          | true             | false
  shift_left             | 1          | true             | false
  shift_right            | 1          | true             | false
  shift_right_signed     | 1          | true             | false
  load                   | 1          | true             | false
  store                  | 1          | false            | false
  input                  | 10         | true             | false
  output                 | 10         | false            | false
  branch_equal           | 1          | false            | true
  branch_not_equal       | 1          | false            | true
  branch_less            | 1          | false            | true
  branch_at_most         | 1          | false            | true
  branch_greater         | 1          | false            | true
  branch_at_least        | 1          | false            | true
  branch_signed_less     | 1          | false            | true
  branch_signed_at_least | 1          | false            | true
  call                   | 2          | false            | false
  leave                  | 2          | false            | false
}

// The right operand is always a register plus a constant, so that one opcode serves for both kinds
// of operand, and for an address with an offset. A register that isn't used is the zero slot.
internal data Instruction {
  opcode: Opcode,
  to: Slot = zero_slot,
  left: Slot = zero_slot,
  right: Slot = zero_slot,
  constant: u32 = 0,
  target: u32 = 0,  // The address that a branch goes to, or the number of the subroutine to call.

  // `decoded` works these out, so that the hot loop doesn't have to.
  cycles: u8 = 0,
  shared_uses: u32 = 0,  // Bit n is set if it reads rn, and bit 16 + n if it writes rn.
}
  where opcode.has_result == (to != zero_slot),
    opcode is not :call | :leave or (left == zero_slot and right == zero_slot)

internal spec fn has_bit(bits: u32, n: Int) -> Bool { 0 <= n < 32 and ((bits >> n) & 1) == 1 }

internal spec fn Instruction.is_decoded(self) -> Bool {
  @cycles == @opcode.cycles and every n in 0..shared_count {
    has_bit(@shared_uses, n) == (@left == n or @right == n)
      and has_bit(@shared_uses, shared_count + n) == (@to == n)
  }
}

internal fn Instruction.decoded(self) -> Instruction {
  claim result.is_decoded()
  claim result == Instruction { ..self, cycles: result.cycles, shared_uses: result.shared_uses }

  shared_uses = shared_bit(@left) | shared_bit(@right) | (shared_bit(@to) << shared_count)
  Instruction { ..self, cycles: @opcode.cycles, shared_uses }
}

fn shared_bit(slot: Slot) -> u32 {
  if slot < shared_count { u32(1) << slot } else { 0 }
}
