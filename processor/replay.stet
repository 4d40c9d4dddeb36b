// Why skipping works at all: a call's inputs decide all that it does. None of this is built.

import ./instruction { Instruction, zero_slot }
import ./plain {
  Ending, PlainCore, Point, accesses, fault_with_no_range, fault_with_range, right_of,
}
import ./state { AddressRange, locals_of, memory_start }
import ./trace { Event, is_shared, stays_out_of, use_in }

// Whether a trace owns up to every change from `before` to `after`, and has the right inputs.
internal spec fn accounts_for(trace: [Event], before: [u32], after: [u32]) -> Bool {
  opaque

  before.size == after.size >= memory_start
    and after[zero_slot] == before[zero_slot]
    and every location in 0..before.size {
      use = use_in(trace, location)
      if is_shared(location) {
        (use.input is none or use.input == before[location])
          and (use.is_written or after[location] == before[location])
      } else {
        not use.is_touched()
      }
    }
}

proof fn step_is_accounted_for(point: Point, instruction: Instruction) {
  require fault_with_no_range(instruction, point.words) is none
  claim accounts_for(
    accesses(instruction, point.words),
    point.words,
    point.stepped(instruction).words,
  )
}

internal proof fn run_is_accounted_for(plain: PlainCore, point: Point) {
  decreases max(point.cycles_left, 0)
  claim accounts_for(plain.run(point).trace, point.words, plain.run(point).words)

  if plain.program.code.get(point.at) is some(instruction) {
    cycles_left = point.cycles_left - instruction.opcode.cycles
    if cycles_left < 0 or instruction.opcode is :input | :output | :leave { return }
    if instruction.opcode is :call {
      start = plain.entered(instruction.target, point.words, cycles_left, point.depth + 1)
      run_is_accounted_for(plain, start)
      run_is_accounted_for(
        plain,
        plain.run(start).back_to(point.at + 1, locals_of(point.words), point.depth),
      )
    } else {
      if fault_with_range(instruction, point.words, plain.protected) is not none { return }
      step_is_accounted_for(point, instruction)
      run_is_accounted_for(plain, point.stepped(instruction))
    }
  }
}

// A run that doesn't run out of cycles ends the same way with any number more. So it makes no
// difference which such budget stands for no limit.
internal proof fn spare_cycles_are_unused(plain: PlainCore, point: Point, spare: Int) {
  spec ending = plain.run(point)
  spec richer = Point { ..point, cycles_left: point.cycles_left + spare }

  require spare >= 0, ending.stop != :fault(:out_of_cycles)
  decreases max(point.cycles_left, 0)

  claim plain.run(richer) == Ending { ..ending, cycles_left: ending.cycles_left + spare }

  unfold plain.run(point)
  unfold plain.run(richer)
  if plain.program.code.get(point.at) is some(instruction) {
    if instruction.opcode is :input | :output | :leave { return }
    if instruction.opcode is :call {
      if point.depth >= plain.max_depth { return }
      cycles_left = point.cycles_left - instruction.opcode.cycles
      start = plain.entered(instruction.target, point.words, cycles_left, point.depth + 1)
      spare_cycles_are_unused(plain, start, spare)
      if plain.run(start).stop != :returned { return }
      back = plain.run(start).back_to(point.at + 1, locals_of(point.words), point.depth)
      spare_cycles_are_unused(plain, back, spare)
    } else if fault_with_range(instruction, point.words, plain.protected) is none {
      spare_cycles_are_unused(plain, point.stepped(instruction), spare)
    }
  }
}

// A call that returns goes just the same way under any other range that it doesn't store to.
internal proof fn range_only_stops_stores(plain: PlainCore, point: Point, range: AddressRange) {
  spec ending = plain.run(point)
  spec other = PlainCore { ..plain, protected: range }

  require ending.stop == :returned, stays_out_of(ending.trace, range)
  decreases max(point.cycles_left, 0)

  claim other.run(point) == ending

  instruction = plain.program.code[point.at]
  if instruction.opcode is :leave { return }
  if instruction.opcode is :call {
    cycles_left = point.cycles_left - instruction.opcode.cycles
    start = plain.entered(instruction.target, point.words, cycles_left, point.depth + 1)
    back = plain.run(start).back_to(point.at + 1, locals_of(point.words), point.depth)
    range_only_stops_stores(plain, start, range)
    range_only_stops_stores(plain, back, range)
  } else {
    trace = accesses(instruction, point.words)
    next = point.stepped(instruction)
    prove ending.trace == trace + plain.run(next).trace
    range_only_stops_stores(plain, next, range)
  }
}

// Whether two sets of words have the same private registers, and the same inputs to a trace.
internal spec fn agree(trace: [Event], first: [u32], second: [u32]) -> Bool {
  opaque

  first.size == second.size and every location in 0..first.size {
    if not is_shared(location) or use_in(trace, location).input is not none {
      first[location] == second[location]
    }
  }
}

// Whether `after` is `before` with a trace's writes, taking the values that they have in `model`.
internal spec fn has_writes_of(trace: [Event], model: [u32], before: [u32], after: [u32]) -> Bool {
  opaque

  model.size == before.size == after.size and every location in 0..after.size {
    is_copied = not is_shared(location) or use_in(trace, location).is_written
    after[location] == if is_copied { model[location] } else { before[location] }
  }
}

// Whether a call that's at `second` has all that it needs to do what it does from `first`.
internal spec fn can_repeat(plain: PlainCore, first: Point, second: Point) -> Bool {
  ending = plain.run(first)
  ending.stop == :returned
    and first.at == second.at
    and agree(ending.trace, first.words, second.words)
    and second.cycles_left >= first.cycles_left - ending.cycles_left
    and second.depth + ending.deepest - first.depth <= plain.max_depth
}

internal spec fn repeats(plain: PlainCore, first: Point, second: Point) -> Bool {
  ending = plain.run(first)
  again = plain.run(second)
  again.stop == :returned
    and again.trace == ending.trace
    and second.cycles_left - again.cycles_left == first.cycles_left - ending.cycles_left
    and again.deepest - second.depth == ending.deepest - first.depth
    and has_writes_of(ending.trace, ending.words, second.words, again.words)
}

internal proof fn inputs_decide(plain: PlainCore, first: Point, second: Point) {
  require can_repeat(plain, first, second)
  decreases max(first.cycles_left, 0)
  claim repeats(plain, first, second)

  unfold plain.run(first)
  unfold plain.run(second)
  instruction = plain.program.code[first.at]
  cost = instruction.opcode.cycles
  if instruction.opcode is :leave { return }
  if instruction.opcode is :call {
    start =
      plain.entered(instruction.target, first.words, first.cycles_left - cost, first.depth + 1)
    restart =
      plain.entered(instruction.target, second.words, second.cycles_left - cost, second.depth + 1)
    inner = plain.run(start)
    back = inner.back_to(first.at + 1, locals_of(first.words), first.depth)
    back_again = plain.run(restart).back_to(first.at + 1, locals_of(second.words), second.depth)
    prove plain.run(first) == plain.run(back).after(inner.trace, inner.deepest)
    prove agree(inner.trace, first.words, second.words)
    inputs_decide(plain, start, restart)
    run_is_accounted_for(plain, start)
    run_is_accounted_for(plain, back)
    prove accounts_for(inner.trace, first.words, back.words)
    prove has_writes_of(inner.trace, back.words, second.words, back_again.words)
    in_sequence(
      inner.trace,
      first.words,
      second.words,
      back.words,
      back_again.words,
      plain.run(back),
      plain.run(back_again),
    )
    inputs_decide(plain, back, back_again)
    prove plain.run(second) == plain.run(back_again).after(inner.trace, plain.run(restart).deepest)
  } else {
    trace = accesses(instruction, first.words)
    next = first.stepped(instruction)
    prove plain.run(first) == plain.run(next).after(trace, first.depth)
    step_repeats(instruction, first, second)
    step_is_accounted_for(first, instruction)
    run_is_accounted_for(plain, next)
    next_again = second.stepped(instruction)
    in_sequence(
      trace,
      first.words,
      second.words,
      next.words,
      next_again.words,
      plain.run(next),
      plain.run(next_again),
    )
    inputs_decide(plain, next, next_again)
    prove plain.run(second) == plain.run(next_again).after(trace, second.depth)
  }
}

// Two runs that have gone through the same trace agree on the inputs of the rest.
proof fn in_sequence(
  trace: [Event],
  first: [u32],
  second: [u32],
  next: [u32],
  next_again: [u32],
  ending: Ending,
  again: Ending,
) {
  require agree(trace + ending.trace, first, second)
  require accounts_for(trace, first, next), accounts_for(ending.trace, next, ending.words)
  require has_writes_of(trace, next, second, next_again)
  claim agree(ending.trace, next, next_again)
  claim if has_writes_of(ending.trace, ending.words, next_again, again.words) {
    has_writes_of(trace + ending.trace, ending.words, second, again.words)
  }
}

proof fn step_repeats(instruction: Instruction, first: Point, second: Point) {
  require fault_with_no_range(instruction, first.words) is none, first.at == second.at
  require agree(accesses(instruction, first.words), first.words, second.words)
  claim fault_with_no_range(instruction, second.words) is none
  claim accesses(instruction, second.words) == accesses(instruction, first.words)
  claim second.stepped(instruction).at == first.stepped(instruction).at
  claim has_writes_of(
    accesses(instruction, first.words),
    first.stepped(instruction).words,
    second.words,
    second.stepped(instruction).words,
  )

  prove first.words[instruction.left] == second.words[instruction.left]
  prove first.words[instruction.right] == second.words[instruction.right]
}
