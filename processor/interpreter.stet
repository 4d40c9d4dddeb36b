// The hot loop, which runs the instructions between one call, return or device and the next.

import ./instruction { Instruction }
import ./recorder { Recorder }
import ./report { FaultReason }
import ./state { State, location_of, memory_start }

// Where a run has got to. Its cycles are counted as if nothing had been skipped.
internal data Progress { at: Int, cycles_left: Int }

// Why the loop stopped at an instruction. It hasn't been charged for, and its only effect so far is
// that its registers are noted.
internal type Pause = call | leave | input | output | fault(FaultReason)

internal fn interpret(
  code: [Instruction],
  edit state: State,
  edit recorder: Recorder,
  edit progress: Progress,
) -> Pause {
  // The loop has two copies, so that code that isn't being recorded pays nothing for the recorder.
  var own = progress
  pause = if recorder.is_recording() {
    run_loop(code, edit state, edit recorder, edit own, is_watched: true)
  } else {
    run_loop(code, edit state, edit recorder, edit own, is_watched: false)
  }

  progress = own
  pause
}

inline fn run_loop(
  code: [Instruction],
  edit state: State,
  edit recorder: Recorder,
  edit progress: Progress,
  is_watched: Bool,
) -> Pause {
  edit words = state.words[..]
  memory_size = words.size - memory_start
  loop {
    instruction = code[progress.at]
    cost = Int(instruction.cycles)
    if cost > progress.cycles_left { return :fault(:out_of_cycles) }

    if is_watched { recorder.note_registers(instruction, words) }
    left = words[instruction.left]
    right = words[instruction.right] +% instruction.constant
    to = instruction.to
    var next = progress.at + 1
    match instruction.opcode {
      :add => words[to] = left +% right
      :subtract => words[to] = left -% right
      :multiply => words[to] = left *% right
      :divide => {
        if right == 0 { return :fault(:divide_by_zero) }
        words[to] = left / right
      }
      :remainder => {
        if right == 0 { return :fault(:divide_by_zero) }
        words[to] = left % right
      }
      :bit_and => words[to] = left & right
      :bit_or => words[to] = left | right
      :bit_xor => words[to] = left ^ right
      :shift_left => words[to] = left <<% (right & 31)
      :shift_right => words[to] = left >> (right & 31)
      :shift_right_signed => words[to] = u32.wrap(i32.wrap(left) >> (right & 31))
      :load => {
        if right >= memory_size { return :fault(:bad_address(right)) }
        value = words[memory_start + Int(right)]
        words[to] = value
        if is_watched { recorder.note_read(location_of(right), value) }
      }
      :store => {
        if right >= memory_size { return :fault(:bad_address(right)) }
        words[memory_start + Int(right)] = left
        if is_watched { recorder.note_write(location_of(right)) }
      }
      :branch_equal => if left == right { next = instruction.target }
      :branch_not_equal => if left != right { next = instruction.target }
      :branch_less => if left < right { next = instruction.target }
      :branch_at_most => if left <= right { next = instruction.target }
      :branch_greater => if left > right { next = instruction.target }
      :branch_at_least => if left >= right { next = instruction.target }
      :branch_signed_less => if i32.wrap(left) < i32.wrap(right) { next = instruction.target }
      :branch_signed_at_least => if i32.wrap(left) >= i32.wrap(right) { next = instruction.target }
      :input => return :input
      :output => return :output
      :call => return :call
      :leave => return :leave
    }

    progress.cycles_left -= cost
    progress.at = next
  }
}
