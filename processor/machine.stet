// The inside of a Core, which runs a program and decides which calls to skip.

import ../devices { Devices }
import ./instruction { Instruction, local_count, shared_count }
import ./program { Program, Subroutine }
import ./recorder { Recorder }
import ./report { Counts, Fault, FaultReason, Report }
import ./state { Locals, MemorySize, PastCall, State, location_of }
import ./tree { Tree, TreeSize }

pub type Depth = Size where it >= 1
pub type Cycles = Int where it >= 0

pub data Options {
  memory_size: MemorySize = 1 << 16,  // In words.
  max_depth: Depth = 10_000,  // How many calls may be under way, counting the one that `run` makes.

  // How many different shared registers and words of memory a call may touch and still be recorded.
  recording_size: Size = 256,
  tree_size: TreeSize = 1 << 16,
}

pub type Machine {
  program: Program,
  max_depth: Depth,
  state: State,
  recorder: Recorder,
  tree: Tree,
  scratch: PastCall = PastCall {},  // Kept so that a call doesn't allocate.

  // The rest start again with each run.
  frames: List<Frame> = [],
  counts: List<Counts> = [],
  device_uses: Int = 0,
  max_cycles: Cycles = 0,
}

// A call that's under way.
type Frame { routine: u32, return_to: Int, earlier_device_uses: Int, caller_locals: Locals }

// Where a run ended, and how many cycles it would have taken with nothing skipped.
type Stop { fault: FaultReason?, at: Int, cycles: Int }

pub fn Machine.new(take program: Program, options: Options) -> Machine {
  Machine {
    max_depth: options.max_depth,
    state: State.new(options.memory_size),
    recorder: Recorder.new(options.memory_size, options.recording_size),
    tree: Tree.new(program.routines.size, options.tree_size),
    program,
  }
}

pub fn Machine.registers(self) -> edit [u32] { @state.registers[..shared_count] }

pub fn Machine.memory(self) -> edit [u32] { @state.memory[..] }

pub fn Machine.run(edit self, subroutine: Subroutine, max_cycles: Cycles) -> Report fails Fault {
  // A fault leaves its calls unfinished.
  @frames.clear()
  @recorder.abandon()
  @counts = List.filled(@program.routines.size, Counts {})
  @device_uses = 0
  @max_cycles = max_cycles

  stop = @execute(subroutine.number)
  by_subroutine = replace(edit @counts, [])
  report = Report { result: @state.registers[0], plain_cycles: stop.cycles, by_subroutine }
  reason = stop.fault else return report

  frame = @frames.last() else panic("only a running call can fault")
  routine = @program.routines[frame.routine]
  fail Fault { reason, subroutine: routine.name, instruction: stop.at - routine.entry, report }
}

fn Machine.execute(edit self, routine: u32) -> Stop {
  if @try_to_skip(routine, now: 0) is some(cycles) { return Stop { fault: none, at: 0, cycles } }

  var cycles = 0, at = @enter(routine, return_to: 0, now: 0)
  loop {
    instruction = @program.code[at]
    cost = Int(instruction.opcode.cycles)
    if cost > @max_cycles - cycles { return Stop { fault: :out_of_cycles, at, cycles } }

    @note_registers(instruction)
    left = @state.registers[instruction.left]
    right = @state.registers[instruction.right] +% instruction.constant
    to = instruction.to
    var next = at + 1
    match instruction.opcode {
      :add => @state.registers[to] = left +% right
      :subtract => @state.registers[to] = left -% right
      :multiply => @state.registers[to] = left *% right
      :divide | :remainder if right == 0 => return Stop { fault: :divide_by_zero, at, cycles }
      :divide => @state.registers[to] = left / right
      :remainder => @state.registers[to] = left % right
      :bit_and => @state.registers[to] = left & right
      :bit_or => @state.registers[to] = left | right
      :bit_xor => @state.registers[to] = left ^ right
      :shift_left => @state.registers[to] = left <<% (right & 31)
      :shift_right => @state.registers[to] = left >> (right & 31)
      :shift_right_signed => @state.registers[to] = u32.wrap(i32.wrap(left) >> (right & 31))
      :load | :store if right >= @state.memory.size => {
        return Stop { fault: :bad_address(right), at, cycles }
      }
      :load => {
        value = @state.memory[right]
        @recorder.note_read(location_of(right), value)
        @state.registers[to] = value
      }
      :store => {
        @recorder.note_write(location_of(right))
        @state.memory[right] = left
      }
      :input => {
        @note_device()
        value = Devices.input(right) else return Stop { fault: :no_device(right), at, cycles }
        @state.registers[to] = value
      }
      :output => {
        @note_device()
        if not Devices.output(right, left) { return Stop { fault: :no_device(right), at, cycles } }
      }
      :branch_equal => if left == right { next = instruction.target }
      :branch_not_equal => if left != right { next = instruction.target }
      :branch_less => if left < right { next = instruction.target }
      :branch_at_most => if left <= right { next = instruction.target }
      :branch_greater => if left > right { next = instruction.target }
      :branch_at_least => if left >= right { next = instruction.target }
      :branch_signed_less => if i32.wrap(left) < i32.wrap(right) { next = instruction.target }
      :branch_signed_at_least => if i32.wrap(left) >= i32.wrap(right) { next = instruction.target }
      :call => {
        if @frames.size >= @max_depth { return Stop { fault: :too_deep, at, cycles } }
        if @try_to_skip(instruction.target, now: cycles + cost) is some(skipped) {
          cycles += skipped
        } else {
          next = @enter(instruction.target, return_to: next, now: cycles + cost)
        }
      }
      :leave => {
        next = @leave(now: cycles + cost)
        if @frames.is_empty() { return Stop { fault: none, at, cycles: cycles + cost } }
      }
    }

    cycles += cost
    at = next
  }
}

fn Machine.note_registers(edit self, instruction: Instruction) {
  for slot in [instruction.left, instruction.right] {
    if slot < shared_count { @recorder.note_read(slot, @state.registers[slot]) }
  }

  if instruction.to < shared_count { @recorder.note_write(instruction.to) }
}

fn Machine.note_device(edit self) {
  @device_uses += 1
  @recorder.abandon()
}

// If a call repeats one in the tree, does what it would, and returns the cycles that it would take.
fn Machine.try_to_skip(edit self, routine: u32, now: Int) -> Int? {
  if not @program.routines[routine].is_marked { return none }

  search = @tree.search(routine, @state)
  edit counts = @counts[routine]
  counts.calls += 1
  counts.overhead_cycles += 1 + search.compared
  if not search.is_match { return none }

  // A call that would pass a limit has to run, so that it faults where it would have.
  id = search.last else panic("a match has an answer")
  answer = @tree.answer(id)
  deepest = @frames.size + 1 + answer.nesting
  if deepest > @max_depth or answer.cycles > @max_cycles - now { return none }

  // The calls around this one depend on all that it would have read, and have all of its effects.
  if @recorder.is_recording() {
    @tree.gather_inputs(id, edit @scratch.inputs)
    for input in @scratch.inputs { @recorder.note_read(input.location, input.value) }
    for output in @tree.outputs(id) { @recorder.note_write(output.location) }
    @recorder.note_depth(deepest)
  }

  outputs = @tree.outputs(id)
  for output in outputs { @state.set(output.location, output.value) }
  counts.reused += 1
  counts.overhead_cycles += outputs.size
  counts.skipped_cycles += answer.cycles
  cycles = answer.cycles
  @tree.note_reuse(id)
  cycles
}

// Starts a call, and returns the address of its first instruction.
fn Machine.enter(edit self, routine: u32, return_to: Int, now: Int) -> Int {
  caller_locals = @state.swap_locals([0; local_count])
  @frames.push(Frame { routine, return_to, earlier_device_uses: @device_uses, caller_locals })
  if @program.routines[routine].is_marked {
    @recorder.begin(@frames.size, now)
  } else {
    @recorder.note_depth(@frames.size)
  }

  @program.routines[routine].entry
}

// Ends the running call, and returns the address where its caller goes on.
fn Machine.leave(edit self, now: Int) -> Int {
  depth = @frames.size
  frame = @frames.pop() else panic("only a running call can return")
  _ = @state.swap_locals(frame.caller_locals)
  if not @program.routines[frame.routine].is_marked { return frame.return_to }

  edit counts = @counts[frame.routine]
  if @recorder.is_recording_at(depth) {
    @recorder.finish(@state, now, edit @scratch)
    if @tree.store(frame.routine, @scratch) { counts.recorded += 1 } else { counts.overflowed += 1 }
  } else if @device_uses > frame.earlier_device_uses {
    counts.touched_device += 1
  } else {
    counts.overflowed += 1
  }

  frame.return_to
}
