// The values that a program works on.

import ./instruction { local_count, shared_count, zero_slot }

// In words. The shared registers and memory together have to be numbered by a u32.
pub type MemorySize = Int where 0 <= it <= (1 << 32) - shared_count

internal type Locals = [u32; local_count]

internal data State { registers: [u32; zero_slot + 1], memory: List<u32> }

internal fn State.new(memory_size: MemorySize) -> State {
  State { registers: [0; zero_slot + 1], memory: List.filled(memory_size, u32(0)) }
}

// Gives the running call other registers of its own, and returns the ones that it had.
internal fn State.swap_locals(edit self, locals: Locals) -> Locals {
  var previous = locals
  for i in 0..local_count { swap(edit previous[i], edit @registers[shared_count + i]) }
  previous
}
