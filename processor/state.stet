// The values that a program works on.

import ./instruction { local_count, shared_count, zero_slot }

// Memory comes straight after the register file, so that one index can reach either.
internal const memory_start = zero_slot + 1

// In words. Each has to have a Location.
pub type MemorySize = Int where 0 <= it <= (1 << 32) - memory_start

// The `size` words of memory from the address `first`.
pub data AddressRange { first: MemorySize = 0, size: MemorySize = 0 }

internal fn AddressRange.has(self, address: Int) -> Bool { @first <= address < @first + @size }

internal type Locals = [u32; local_count]

// A shared register's slot, or memory_start plus an address.
internal type Location = u32

internal fn location_of(address: u32) -> Location { address + memory_start }

internal data Access { location: Location, value: u32 }

// The claims use this, and never `has`.
internal spec fn AddressRange.covers(self, location: Int) -> Bool {
  memory_start + @first <= location < memory_start + @first + @size
}

// Whether the words that it covers are the same in both.
internal spec fn AddressRange.is_intact(self, before: [u32], after: [u32]) -> Bool {
  before.size == after.size and every location in 0..before.size {
    if @covers(location) { after[location] == before[location] }
  }
}

internal fn AddressRange.has_any(self, accesses: [Access]) -> Bool {
  claim result == any access in accesses { @covers(access.location) }

  @size > 0 and accesses.any(access => @has(Int(access.location) - memory_start))
}

internal spec fn has_location(accesses: [Access], location: Int) -> Bool {
  any access in accesses { access.location == location }
}

internal spec fn has_values(words: [u32], accesses: [Access]) -> Bool {
  every access in accesses {
    if access.location < words.size { words[access.location] == access.value }
  }
}

// All that's needed to tell whether a call repeats this one, and to do what it would.
// The top of tree.stet says how it differs from a Stored and an Answer.
internal data PastCall {
  inputs: List<Access> = [],   // What it read before writing it, in the order of the first reads.
  outputs: List<Access> = [],  // The final value of each location that it wrote.
  cycles: u64 = 0,             // What it takes with nothing skipped, up to meter.too_many.
  nesting: Int = 0,            // How many levels of calls it needs below its own.
}

internal data State { words: List<u32> } where words.size >= memory_start

internal fn State.new(memory_size: MemorySize) -> State {
  State { words: List.filled(memory_start + memory_size, u32(0)) }
}

// Writes some outputs. For the claims, they all have the values that they have in `source`.
internal fn State.apply(edit self, outputs: [Access], source: ProofOnly<List<u32>>) {
  proved require source.size == @words.size and has_values(source, outputs)
  claim @words.size == source.size
  claim every location, word in @words {
    word == if has_location(outputs, location) { source[location] } else { (old @words)[location] }
  }

  for output in outputs { @words[output.location] = output.value }
}

internal spec fn locals_of(words: [u32]) -> [u32] {
  require words.size >= memory_start

  words[shared_count..zero_slot]
}

internal spec fn with_locals(words: [u32], locals: [u32]) -> [u32] {
  require words.size >= memory_start

  words[..shared_count] + locals + words[zero_slot..]
}

// Gives the running call other registers of its own, and returns the ones that it had.
internal fn State.swap_locals(edit self, locals: Locals) -> Locals {
  claim @words == with_locals(old @words, locals) and result == locals_of(old @words)

  var previous = locals
  for i in 0..local_count { swap(edit previous[i], edit @words[shared_count + i]) }
  previous
}
