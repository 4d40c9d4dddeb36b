// The plain processor, which runs every call and remembers nothing. The claims measure the real one
// against it, so it shares none of the interpreter's code. None of it is built.

import ./instruction { Instruction, Opcode, local_count, shared_count }
import ./program { Program }
import ./report { FaultReason }
import ./state { AddressRange, locals_of, memory_start, with_locals }
import ./trace { Event, use_in }

internal spec data PlainCore { program: Program, max_depth: Int, protected: AddressRange }

// A call that's about to run the instruction at `at`. The one that `run` makes has a depth of 1.
internal spec data Point { words: List<u32>, at: Int, cycles_left: Int, depth: Int }
  where words.size >= memory_start

// A plain run isn't followed past a device. It's `lost` if it leaves the code, where a Core panics.
internal spec type Stop = returned | fault(FaultReason) | at_device | lost

// How the rest of a call ends.
internal spec data Ending {
  stop: Stop,
  words: List<u32>,
  at: Int,
  cycles_left: Int,
  trace: List<Event>,  // With the accesses of its nested calls.
  deepest: Int,
  callee: Int? = none,  // The subroutine of the innermost nested call that it stopped in, if any.
} where words.size >= memory_start

// Runs a call from some point until it returns or has to stop.
internal spec fn PlainCore.run(self, point: Point) -> Ending {
  opaque

  decreases max(point.cycles_left, 0)
  claim result.cycles_left <= point.cycles_left and result.deepest >= point.depth
  claim result.words.size == point.words.size
  claim if result.stop == :returned { result.cycles_left < point.cycles_left }

  instruction = @program.code.get(point.at) else return point.stopped(:lost)
  cycles_left = point.cycles_left - instruction.opcode.cycles
  if cycles_left < 0 { return point.stopped(:fault(:out_of_cycles)) }
  match instruction.opcode {
    :input | :output => point.stopped(:at_device)
    :leave => Point { ..point, cycles_left }.stopped(:returned)
    :call => {
      if point.depth >= @max_depth { return point.stopped(:fault(:too_deep)) }
      inner = @run(@entered(instruction.target, point.words, cycles_left, point.depth + 1))
      if inner.stop != :returned { return inner.inside(instruction.target) }
      back = inner.back_to(point.at + 1, locals_of(point.words), point.depth)
      @run(back).after(inner.trace, inner.deepest)
    }
    else => {
      if fault_with_range(instruction, point.words, @protected) is some(reason) {
        return point.stopped(:fault(reason))
      }

      @run(point.stepped(instruction)).after(accesses(instruction, point.words), point.depth)
    }
  }
}

// The start of a call of a subroutine.
internal spec fn PlainCore.entered(
  self,
  routine: Int,
  words: [u32],
  cycles_left: Int,
  depth: Int,
) -> Point {
  require words.size >= memory_start

  Point { words: with_locals(words, [0; local_count]), at: @entry_of(routine), cycles_left, depth }
}

internal spec fn PlainCore.entry_of(self, routine: Int) -> Int {
  if @program.routines.get(routine) is some(found) { Int(found.entry) } else { -1 }
}

// Where a caller goes on from, once its callee has returned.
internal spec fn Ending.back_to(self, at: Int, locals: [u32], depth: Int) -> Point {
  require locals.size == local_count

  Point { words: with_locals(@words, locals), at, cycles_left: @cycles_left, depth }
}

internal spec fn Point.stopped(self, stop: Stop) -> Ending {
  Ending { stop, words: @words, at: @at, cycles_left: @cycles_left, trace: [], deepest: @depth }
}

// The ending of a call of this subroutine that had to stop, seen from its caller.
internal spec fn Ending.inside(self, routine: Int) -> Ending {
  Ending { ..self, callee: @callee else routine }
}

// The same ending, seen from an earlier point.
internal spec fn Ending.after(self, trace: [Event], deepest: Int) -> Ending {
  Ending { ..self, trace: trace + @trace, deepest: max(deepest, @deepest) }
}

// The rest is about one instruction that isn't a call, a return or a use of a device.

internal spec fn right_of(instruction: Instruction, words: [u32]) -> u32 {
  require words.size >= memory_start

  words[instruction.right] +% instruction.constant
}

// Why it can't run, even on a core that protects nothing.
internal spec fn fault_with_no_range(instruction: Instruction, words: [u32]) -> FaultReason? {
  require words.size >= memory_start

  right = right_of(instruction, words)
  match instruction.opcode {
    :divide | :remainder if right == 0 => :divide_by_zero
    :load | :store if memory_start + right >= words.size => :bad_address(right)
    else => none
  }
}

// Why it can't run on a core that protects this range: for one of those reasons, or else the range.
internal spec fn fault_with_range(
  instruction: Instruction,
  words: [u32],
  protected: AddressRange,
) -> FaultReason? {
  require words.size >= memory_start

  address = right_of(instruction, words)
  if fault_with_no_range(instruction, words) is some(reason) { return reason }
  if instruction.opcode is :store and protected.covers(memory_start + address) {
    return FaultReason.protected_address(address)
  }

  none
}

internal spec fn Point.stepped(self, instruction: Instruction) -> Point {
  require fault_with_no_range(instruction, @words) is none

  opcode = instruction.opcode
  left = @words[instruction.left]
  right = right_of(instruction, @words)
  words = match opcode {
    :load => @words.with_item_at(instruction.to, @words[memory_start + right])
    :store => @words.with_item_at(memory_start + right, left)
    _ if opcode.has_result => @words.with_item_at(instruction.to, computed(opcode, left, right))
    else => @words
  }

  at = if is_taken(opcode, left, right) { Int(instruction.target) } else { @at + 1 }
  Point { words, at, cycles_left: @cycles_left - opcode.cycles, depth: @depth }
}

internal spec fn accesses(instruction: Instruction, words: [u32]) -> List<Event> {
  require words.size >= memory_start, fault_with_no_range(instruction, words) is none

  location = memory_start + right_of(instruction, words)
  match instruction.opcode {
    :load => register_accesses(instruction, words) + [Event.read(location, words[location])]
    :store => register_accesses(instruction, words) + [Event.write(location)]
    else => register_accesses(instruction, words)
  }
}

internal spec fn register_accesses(instruction: Instruction, words: [u32]) -> List<Event> {
  opaque

  require words.size >= memory_start
  claim every location in 0..words.size {
    use = use_in(result, location)
    is_read =
      location < shared_count and (location == instruction.left or location == instruction.right)
    (if is_read { use.input == words[location] } else { use.input is none })
      and use.is_written == (location < shared_count and location == instruction.to)
  }

  Instruction { left, right, to, .. } = instruction
  var trace = List<Event>()
  if left < shared_count { trace += [Event.read(left, words[left])] }
  if right < shared_count { trace += [Event.read(right, words[right])] }
  if to < shared_count { trace += [Event.write(to)] }
  trace
}

internal spec fn computed(opcode: Opcode, left: u32, right: u32) -> u32 {
  opaque

  match opcode {
    :add => left +% right
    :subtract => left -% right
    :multiply => left *% right
    :divide if right != 0 => left / right
    :remainder if right != 0 => left % right
    :bit_and => left & right
    :bit_or => left | right
    :bit_xor => left ^ right
    :shift_left => left <<% (right & 31)
    :shift_right => left >> (right & 31)
    :shift_right_signed => u32.wrap(i32.wrap(left) >> (right & 31))
    else => 0
  }
}

internal spec fn is_taken(opcode: Opcode, left: u32, right: u32) -> Bool {
  opaque

  // The Builder links just these to their labels.
  claim if result { opcode.is_branch }

  match opcode {
    :branch_equal => left == right
    :branch_not_equal => left != right
    :branch_less => left < right
    :branch_at_most => left <= right
    :branch_greater => left > right
    :branch_at_least => left >= right
    :branch_signed_less => i32.wrap(left) < i32.wrap(right)
    :branch_signed_at_least => i32.wrap(left) >= i32.wrap(right)
    else => false
  }
}
