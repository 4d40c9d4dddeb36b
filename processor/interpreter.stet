// The hot loop, which runs the instructions between one call, return or device and the next.

import ./instruction { Instruction, zero_slot }
import ./meter { SpecCycles }
import ./plain { PlainCore, Point, accesses, fault_with_range }
import ./recorder { Recorder, has_noted }
import ./report { FaultReason }
import ./state { AddressRange, State, location_of, memory_start }
import ./trace { Event }

// Where a run has got to. See meter.stet for what comes out of its cycles.
internal data Progress { at: Int, cycles_left: Int }

// Why the loop stopped at an instruction. It hasn't been charged for, and its only effect so far is
// that its registers are noted.
internal type Pause = call | leave | input | output | fault(FaultReason)

// Where the plain processor would be, if it had this many cycles more.
internal spec fn Progress.point(self, words: [u32], depth: Int, spare: Int) -> Point {
  require words.size >= memory_start

  Point { words, at: @at, cycles_left: @cycles_left + spare, depth }
}

// Why the loop has to stop at a point, if it does.
internal spec fn pause_of(
  instruction: Instruction,
  point: Point,
  protected: AddressRange,
) -> Pause? {
  if point.cycles_left < instruction.opcode.cycles { return Pause.fault(:out_of_cycles) }
  if fault_with_range(instruction, point.words, protected) is some(reason) {
    return Pause.fault(reason)
  }

  match instruction.opcode {
    :call => :call
    :leave => :leave
    :input => :input
    :output => :output
    else => none
  }
}

// The last four parameters are only for the claims. `trace` is set to the accesses that it made.
internal fn interpret(
  code: [Instruction],
  protected: AddressRange,
  edit state: State,
  edit recorder: Recorder,
  edit progress: Progress,
  plain: ProofOnly<PlainCore>,
  depth: ProofOnly<Int>,
  spare: ProofOnly<SpecCycles>,
  edit trace: ProofOnly<List<Event>>,
) -> Pause {
  proved require code == plain.program.code and state.words.size == recorder.location_count()
  proved require spare.cycles >= 0 and protected == plain.protected
  claim protected.is_intact(old state.words, state.words)
  claim state.words.size == old state.words.size
    and state.words[zero_slot] == old state.words[zero_slot]
  claim recorder.capacity == old recorder.capacity and recorder.location_count() == state.words.size
  claim min(old progress.cycles_left, 0) <= progress.cycles_left <= old progress.cycles_left
  claim code.get(progress.at) is some(next)
    and result == pause_of(next, progress.point(state.words, depth, 0), protected)

  // It does what the plain processor does, and tells the recorder of it all.
  claim plain.run((old progress).point(old state.words, depth, spare.cycles))
    == plain.run(progress.point(state.words, depth, spare.cycles)).after(trace, depth)
  claim if result is :call | :leave {
    has_noted((old recorder).watch(), recorder.watch(), trace, 0)
  }

  // The loop has two copies, so that code that isn't being recorded pays nothing for the recorder.
  var own = progress
  pause = if recorder.is_recording() {
    run_loop(
      code,
      protected,
      edit state,
      edit recorder,
      edit own,
      plain,
      depth,
      spare,
      edit trace,
      is_watched: true,
    )
  } else {
    run_loop(
      code,
      protected,
      edit state,
      edit recorder,
      edit own,
      plain,
      depth,
      spare,
      edit trace,
      is_watched: false,
    )
  }

  progress = own
  pause
}

proof fn step_once(plain: PlainCore, point: Point, instruction: Instruction) {
  require plain.program.code.get(point.at) == instruction
  require pause_of(instruction, point, plain.protected) is none
  claim plain.run(point)
    == plain.run(point.stepped(instruction)).after(accesses(instruction, point.words), point.depth)
}

inline fn run_loop(
  code: [Instruction],
  protected: AddressRange,
  edit state: State,
  edit recorder: Recorder,
  edit progress: Progress,
  plain: ProofOnly<PlainCore>,
  depth: ProofOnly<Int>,
  spare: ProofOnly<SpecCycles>,
  edit trace: ProofOnly<List<Event>>,
  is_watched: Bool,
) -> Pause {
  proved require code == plain.program.code and state.words.size == recorder.location_count()
  proved require spare.cycles >= 0 and protected == plain.protected
  proved require is_watched or recorder.watch() is none

  trace = proof_only([])
  edit words = state.words[..]
  loop {
    invariant plain.run((old progress).point(old state.words, depth, spare.cycles))
      == plain.run(progress.point(words, depth, spare.cycles)).after(trace, depth)
    invariant min(old progress.cycles_left, 0) <= progress.cycles_left <= old progress.cycles_left
    invariant has_noted((old recorder).watch(), recorder.watch(), trace, 0)

    spec point = progress.point(words, depth, spare.cycles)
    instruction = code[progress.at]
    if step(instruction, protected, edit words, edit recorder, edit progress, is_watched)
        is some(pause) {
      return pause
    }

    proof step_once(plain, point, instruction)
    trace = proof_only(trace + accesses(instruction, point.words))
  }
}

// Runs one instruction, or says why it can't.
inline fn step(
  instruction: Instruction,
  protected: AddressRange,
  edit words: [u32],
  edit recorder: Recorder,
  edit progress: Progress,
  is_watched: Bool,
) -> Pause? {
  spec before = (old progress).point(old words, 0, 0)
  proved require instruction.is_decoded() and words.size == recorder.location_count()
  proved require is_watched or recorder.watch() is none
  claim recorder.capacity == old recorder.capacity and recorder.location_count() == words.size
  claim result == pause_of(instruction, before, protected)
  claim progress.point(words, 0, 0)
    == if result is none { before.stepped(instruction) } else { before }
  claim if result is none {
    has_noted((old recorder).watch(), recorder.watch(), accesses(instruction, old words), 0)
  }

  claim if result is some(:call | :leave) {
    has_noted((old recorder).watch(), recorder.watch(), [], 0)
  }

  memory_size = words.size - memory_start
  cost = Int(instruction.cycles)
  if cost > progress.cycles_left { return :fault(:out_of_cycles) }

  if is_watched { recorder.note_registers(instruction, words) }
  left = words[instruction.left]
  right = words[instruction.right] +% instruction.constant
  to = instruction.to
  var next = progress.at + 1
  match instruction.opcode {
    :add => words[to] = left +% right
    :subtract => words[to] = left -% right
    :multiply => words[to] = left *% right
    :divide => {
      if right == 0 { return :fault(:divide_by_zero) }
      words[to] = left / right
    }
    :remainder => {
      if right == 0 { return :fault(:divide_by_zero) }
      words[to] = left % right
    }
    :bit_and => words[to] = left & right
    :bit_or => words[to] = left | right
    :bit_xor => words[to] = left ^ right
    :shift_left => words[to] = left <<% (right & 31)
    :shift_right => words[to] = left >> (right & 31)
    :shift_right_signed => words[to] = u32.wrap(i32.wrap(left) >> (right & 31))
    :load => {
      if right >= memory_size { return :fault(:bad_address(right)) }
      value = words[memory_start + Int(right)]
      words[to] = value
      if is_watched { recorder.note_read(location_of(right), value) }
    }
    :store => {
      if right >= memory_size { return :fault(:bad_address(right)) }
      if protected.has(right) { return :fault(:protected_address(right)) }
      words[memory_start + Int(right)] = left
      if is_watched { recorder.note_write(location_of(right)) }
    }
    :branch_equal => if left == right { next = instruction.target }
    :branch_not_equal => if left != right { next = instruction.target }
    :branch_less => if left < right { next = instruction.target }
    :branch_at_most => if left <= right { next = instruction.target }
    :branch_greater => if left > right { next = instruction.target }
    :branch_at_least => if left >= right { next = instruction.target }
    :branch_signed_less => if i32.wrap(left) < i32.wrap(right) { next = instruction.target }
    :branch_signed_at_least => if i32.wrap(left) >= i32.wrap(right) { next = instruction.target }
    :input => return :input
    :output => return :output
    :call => return :call
    :leave => return :leave
  }

  progress.cycles_left -= cost
  progress.at = next
  none
}
