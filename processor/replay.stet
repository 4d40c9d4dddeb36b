// Why skipping works at all: a call's inputs decide all that it does. None of this is built.

import ./instruction { Instruction, zero_slot }
import ./plain {
  Ending, PlainCore, Point, accesses, fault_with_no_range, fault_with_range, right_of,
}
import ./state { AddressRange, locals_of, memory_start }
import ./trace { Event, is_shared, stays_out_of, use_in }

// Whether a trace owns up to every change from `before` to `after`, and has the right inputs.
internal spec fn accounts_for(trace: [Event], before: [u32], after: [u32]) -> Bool {
  opaque

  before.size == after.size >= memory_start
    and after[zero_slot] == before[zero_slot]
    and every location in 0..before.size {
      use = use_in(trace, location)
      if is_shared(location) {
        (use.input is none or use.input == before[location])
          and (use.is_written or after[location] == before[location])
      } else {
        not use.is_touched()
      }
    }
}

proof fn step_is_accounted_for(point: Point, instruction: Instruction) {
  require fault_with_no_range(instruction, point.words) is none
  claim accounts_for(
    accesses(instruction, point.words),
    point.words,
    point.stepped(instruction).words,
  )
}

internal proof fn run_is_accounted_for(core: PlainCore, point: Point) {
  decreases max(point.cycles_left, 0)
  claim accounts_for(core.run(point).trace, point.words, core.run(point).words)

  if core.program.code.get(point.at) is some(instruction) {
    cycles_left = point.cycles_left - instruction.opcode.cycles
    if cycles_left < 0 or instruction.opcode is :input | :output | :leave { return }
    if instruction.opcode is :call {
      start = core.entered(instruction.target, point.words, cycles_left, point.depth + 1)
      run_is_accounted_for(core, start)
      run_is_accounted_for(
        core,
        core.run(start).back_to(point.at + 1, locals_of(point.words), point.depth),
      )
    } else {
      if fault_with_range(instruction, point.words, core.protected) is not none { return }
      step_is_accounted_for(point, instruction)
      run_is_accounted_for(core, point.stepped(instruction))
    }
  }
}

// A run that doesn't run out of cycles ends the same way with any number more. So it makes no
// difference which such budget stands for no limit.
internal proof fn spare_cycles_are_unused(core: PlainCore, point: Point, spare: Int) {
  spec ending = core.run(point)
  spec richer = Point { ..point, cycles_left: point.cycles_left + spare }

  require spare >= 0, ending.stop != :fault(:out_of_cycles)
  decreases max(point.cycles_left, 0)

  claim core.run(richer) == Ending { ..ending, cycles_left: ending.cycles_left + spare }

  unfold core.run(point)
  unfold core.run(richer)
  if core.program.code.get(point.at) is some(instruction) {
    if instruction.opcode is :input | :output | :leave { return }
    if instruction.opcode is :call {
      if point.depth >= core.max_depth { return }
      cycles_left = point.cycles_left - instruction.opcode.cycles
      start = core.entered(instruction.target, point.words, cycles_left, point.depth + 1)
      spare_cycles_are_unused(core, start, spare)
      if core.run(start).stop != :returned { return }
      back = core.run(start).back_to(point.at + 1, locals_of(point.words), point.depth)
      spare_cycles_are_unused(core, back, spare)
    } else if fault_with_range(instruction, point.words, core.protected) is none {
      spare_cycles_are_unused(core, point.stepped(instruction), spare)
    }
  }
}

// A call that returns goes just the same way under any other range that it doesn't store to.
internal proof fn range_only_stops_stores(core: PlainCore, point: Point, range: AddressRange) {
  spec ending = core.run(point)
  spec other = PlainCore { ..core, protected: range }

  require ending.stop == :returned, stays_out_of(ending.trace, range)
  decreases max(point.cycles_left, 0)

  claim other.run(point) == ending

  instruction = core.program.code[point.at]
  if instruction.opcode is :leave { return }
  if instruction.opcode is :call {
    cycles_left = point.cycles_left - instruction.opcode.cycles
    start = core.entered(instruction.target, point.words, cycles_left, point.depth + 1)
    back = core.run(start).back_to(point.at + 1, locals_of(point.words), point.depth)
    range_only_stops_stores(core, start, range)
    range_only_stops_stores(core, back, range)
  } else {
    trace = accesses(instruction, point.words)
    next = point.stepped(instruction)
    prove ending.trace == trace + core.run(next).trace
    range_only_stops_stores(core, next, range)
  }
}

// Whether two sets of words have the same private registers, and the same inputs to a trace.
internal spec fn agree(trace: [Event], first: [u32], second: [u32]) -> Bool {
  opaque

  first.size == second.size and every location in 0..first.size {
    if not is_shared(location) or use_in(trace, location).input is not none {
      first[location] == second[location]
    }
  }
}

// Whether `after` is `before` with a trace's writes, taking the values that they have in `model`.
internal spec fn has_writes_of(trace: [Event], model: [u32], before: [u32], after: [u32]) -> Bool {
  opaque

  model.size == before.size == after.size and every location in 0..after.size {
    is_copied = not is_shared(location) or use_in(trace, location).is_written
    after[location] == if is_copied { model[location] } else { before[location] }
  }
}

// Whether a call that's at `second` has all that it needs to do what it does from `first`.
internal spec fn can_repeat(core: PlainCore, first: Point, second: Point) -> Bool {
  ending = core.run(first)
  ending.stop == :returned
    and first.at == second.at
    and agree(ending.trace, first.words, second.words)
    and second.cycles_left >= first.cycles_left - ending.cycles_left
    and second.depth + ending.deepest - first.depth <= core.max_depth
}

internal spec fn repeats(core: PlainCore, first: Point, second: Point) -> Bool {
  ending = core.run(first)
  again = core.run(second)
  again.stop == :returned
    and again.trace == ending.trace
    and second.cycles_left - again.cycles_left == first.cycles_left - ending.cycles_left
    and again.deepest - second.depth == ending.deepest - first.depth
    and has_writes_of(ending.trace, ending.words, second.words, again.words)
}

internal proof fn inputs_decide(core: PlainCore, first: Point, second: Point) {
  require can_repeat(core, first, second)
  decreases max(first.cycles_left, 0)
  claim repeats(core, first, second)

  unfold core.run(first)
  unfold core.run(second)
  instruction = core.program.code[first.at]
  cost = instruction.opcode.cycles
  if instruction.opcode is :leave { return }
  if instruction.opcode is :call {
    start = core.entered(instruction.target, first.words, first.cycles_left - cost, first.depth + 1)
    restart =
      core.entered(instruction.target, second.words, second.cycles_left - cost, second.depth + 1)
    inner = core.run(start)
    back = inner.back_to(first.at + 1, locals_of(first.words), first.depth)
    back_again = core.run(restart).back_to(first.at + 1, locals_of(second.words), second.depth)
    prove core.run(first) == core.run(back).after(inner.trace, inner.deepest)
    prove agree(inner.trace, first.words, second.words)
    inputs_decide(core, start, restart)
    run_is_accounted_for(core, start)
    run_is_accounted_for(core, back)
    prove accounts_for(inner.trace, first.words, back.words)
    prove has_writes_of(inner.trace, back.words, second.words, back_again.words)
    in_sequence(
      inner.trace,
      first.words,
      second.words,
      back.words,
      back_again.words,
      core.run(back),
      core.run(back_again),
    )
    inputs_decide(core, back, back_again)
    prove core.run(second) == core.run(back_again).after(inner.trace, core.run(restart).deepest)
  } else {
    trace = accesses(instruction, first.words)
    next = first.stepped(instruction)
    prove core.run(first) == core.run(next).after(trace, first.depth)
    step_repeats(instruction, first, second)
    step_is_accounted_for(first, instruction)
    run_is_accounted_for(core, next)
    next_again = second.stepped(instruction)
    in_sequence(
      trace,
      first.words,
      second.words,
      next.words,
      next_again.words,
      core.run(next),
      core.run(next_again),
    )
    inputs_decide(core, next, next_again)
    prove core.run(second) == core.run(next_again).after(trace, second.depth)
  }
}

// Two runs that have gone through the same trace agree on the inputs of the rest.
proof fn in_sequence(
  trace: [Event],
  first: [u32],
  second: [u32],
  next: [u32],
  next_again: [u32],
  ending: Ending,
  again: Ending,
) {
  require agree(trace + ending.trace, first, second)
  require accounts_for(trace, first, next), accounts_for(ending.trace, next, ending.words)
  require has_writes_of(trace, next, second, next_again)
  claim agree(ending.trace, next, next_again)
  claim if has_writes_of(ending.trace, ending.words, next_again, again.words) {
    has_writes_of(trace + ending.trace, ending.words, second, again.words)
  }
}

proof fn step_repeats(instruction: Instruction, first: Point, second: Point) {
  require fault_with_no_range(instruction, first.words) is none, first.at == second.at
  require agree(accesses(instruction, first.words), first.words, second.words)
  claim fault_with_no_range(instruction, second.words) is none
  claim accesses(instruction, second.words) == accesses(instruction, first.words)
  claim second.stepped(instruction).at == first.stepped(instruction).at
  claim has_writes_of(
    accesses(instruction, first.words),
    first.stepped(instruction).words,
    second.words,
    second.stepped(instruction).words,
  )

  prove first.words[instruction.left] == second.words[instruction.left]
  prove first.words[instruction.right] == second.words[instruction.right]
}
