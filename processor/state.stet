// The values that a program works on.

import ./instruction { local_count, shared_count, zero_slot }

// In words. The shared registers and memory together have to be numbered by a u32.
pub type MemorySize = Int where 0 <= it <= (1 << 32) - shared_count

internal type Registers = [u32; zero_slot + 1]
internal type Locals = [u32; local_count]

// A shared register's number, or shared_count plus an address in memory.
internal type Location = u32

internal fn location_of(address: u32) -> Location { address + shared_count }

internal data Access { location: Location, value: u32 }

// All that's needed to tell whether a call repeats this one, and to do what it would.
internal data PastCall {
  inputs: List<Access> = [],   // What it read before writing it, in the order of the first reads.
  outputs: List<Access> = [],  // The final value of each location that it wrote.
  cycles: Int = 0,             // What it takes to run with nothing skipped.
  nesting: Int = 0,            // How many levels of calls it needs below its own.
}

internal data State { registers: Registers, memory: List<u32> }

internal fn State.new(memory_size: MemorySize) -> State {
  State { registers: [0; zero_slot + 1], memory: List.filled(memory_size, u32(0)) }
}

internal fn State.get(self, location: Location) -> u32 {
  if location < shared_count { @registers[location] } else { @memory[location - shared_count] }
}

internal fn State.set(edit self, location: Location, value: u32) {
  if location < shared_count {
    @registers[location] = value
  } else {
    @memory[location - shared_count] = value
  }
}

// Gives the running call other registers of its own, and returns the ones that it had.
internal fn State.swap_locals(edit self, locals: Locals) -> Locals {
  var previous = locals
  for i in 0..local_count { swap(edit previous[i], edit @registers[shared_count + i]) }
  previous
}
