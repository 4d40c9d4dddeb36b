// The inside of a Core, which runs a program and decides which calls to skip.

import ../devices { Devices }
import ./instruction { Instruction, local_count, shared_count }
import ./interpreter { Progress, interpret }
import ./plain { PlainCore }
import ./program { Program, Subroutine }
import ./recorder { Recorder }
import ./report { Counts, Fault, FaultReason, Report }
import ./state { Locals, MemorySize, PastCall, State, memory_start }
import ./trace { Event }
import ./tree { Tree, TreeSize }

pub type Depth = Size where it >= 1
pub type Cycles = Int where it >= 0

pub data Options {
  memory_size: MemorySize = 1 << 16,  // In words.
  max_depth: Depth = 10_000,  // How many calls may be under way, counting the one that `run` makes.

  // How many different shared registers and words of memory a call may touch and still be recorded.
  recording_size: Size = 256,
  tree_size: TreeSize = 1 << 16,
}

pub type Machine {
  program: Program,
  max_depth: Depth,
  state: State,
  recorder: Recorder,
  tree: Tree,
  scratch: PastCall = PastCall {},  // Kept so that a call doesn't allocate.

  // The rest start again with each run.
  frames: List<Frame> = [],
  counts: List<Counts> = [],
  device_uses: Int = 0,
}
  claim @state.words.size == @recorder.location_count()

spec fn Machine.plain(self) -> PlainCore { PlainCore { program: @program, max_depth: @max_depth } }

// A call that's under way.
type Frame { routine: u32, return_to: Int, earlier_device_uses: Int, caller_locals: Locals }

pub fn Machine.new(take program: Program, options: Options) -> Machine {
  claim result.tree.capacity == options.tree_size
  claim result.recorder.capacity == options.recording_size

  Machine {
    max_depth: options.max_depth,
    state: State.new(options.memory_size),
    recorder: Recorder.new(options.memory_size, options.recording_size),
    tree: Tree.new(program.routines.size, options.tree_size),
    program,
  }
}

pub fn Machine.registers(self) -> edit [u32] { @state.words[..shared_count] }

pub fn Machine.memory(self) -> edit [u32] { @state.words[memory_start..] }

pub fn Machine.run(
  edit self,
  edit devices: any Devices,
  subroutine: Subroutine,
  max_cycles: Cycles,
) -> Report fails Fault {
  // A fault leaves its calls unfinished.
  @frames.clear()
  @recorder.abandon()
  @counts = List.filled(@program.routines.size, Counts {})
  @device_uses = 0

  (progress, fault) = @execute(edit devices, subroutine.number, max_cycles)
  plain_cycles = max_cycles - progress.cycles_left
  by_subroutine = replace(edit @counts, [])
  report = Report { result: @state.words[0], plain_cycles, by_subroutine }
  reason = fault else return report

  frame = @frames.last() else panic("only a running call can fault")
  routine = @program.routines[frame.routine]
  fail Fault { reason, subroutine: routine.name, instruction: progress.at - routine.entry, report }
}

fn Machine.execute(
  edit self,
  edit devices: any Devices,
  routine: u32,
  max_cycles: Cycles,
) -> (Progress, FaultReason?) {
  var progress = @call(routine, Progress { at: 0, cycles_left: max_cycles })
  while not @frames.is_empty() {
    var trace: ProofOnly<List<Event>> = proof_only([])
    pause = interpret(
      @program.code,
      edit @state,
      edit @recorder,
      edit progress,
      proof_only(@plain()),
      proof_only(@frames.size),
      edit trace,
    )
    instruction = @program.code[progress.at]
    after = Progress { at: progress.at + 1, cycles_left: progress.cycles_left - instruction.cycles }
    progress = match pause {
      :fault(reason) => return (progress, reason)
      :call if @frames.size >= @max_depth => return (progress, :too_deep)
      :call => @call(instruction.target, after)
      :leave => @leave(after.cycles_left)
      :input | :output => {
        channel = @state.words[instruction.right] +% instruction.constant
        if not @use_device(edit devices, instruction, channel) {
          return (progress, :no_device(channel))
        }

        after
      }
    }
  }

  (progress, none)
}

// Returns whether a device answered.
fn Machine.use_device(
  edit self,
  edit devices: any Devices,
  instruction: Instruction,
  channel: u32,
) -> Bool {
  claim not @recorder.is_recording()

  @device_uses += 1
  @recorder.abandon()
  if instruction.opcode is :output {
    return devices.output(channel, @state.words[instruction.left])
  }

  @state.words[instruction.to] = devices.input(channel) else return false
  true
}

// Skips a call or starts it. `after` is just past the instruction that makes it.
fn Machine.call(edit self, number: u32, after: Progress) -> Progress {
  routine = @program.routines[number]
  entry = routine.entry
  depth = @frames.size + 1
  if not routine.is_marked {
    @recorder.note_depth(depth)
  } else if @try_to_skip(number, after.cycles_left) is some(skipped) {
    return Progress { ..after, cycles_left: after.cycles_left - skipped }
  } else {
    @recorder.begin(depth, after.cycles_left)
  }

  @frames.push(Frame {
    routine: number,
    return_to: after.at,
    earlier_device_uses: @device_uses,
    caller_locals: @state.swap_locals([0; local_count]),
  })

  Progress { ..after, at: entry }
}

// If a call repeats one in the tree, does what it would, and returns the cycles that it would take.
fn Machine.try_to_skip(edit self, routine: u32, cycles_left: Int) -> Int? {
  search = @tree.search(routine, @state)
  edit counts = @counts[routine]
  counts.calls += 1
  counts.overhead_cycles += 1 + search.compared
  if not search.is_match { return none }

  // A call that would pass a limit has to run, so that it faults where it would have.
  id = search.last else panic("a match has an answer")
  answer = @tree.answer(id)
  deepest = @frames.size + 1 + answer.nesting
  if deepest > @max_depth or answer.cycles > cycles_left { return none }

  // The calls around this one depend on all that it would have read, and have all of its effects.
  if @recorder.is_recording() {
    @tree.gather_inputs(id, edit @scratch.inputs)
    for input in @scratch.inputs { @recorder.note_read(input.location, input.value) }
    for output in @tree.outputs(id) { @recorder.note_write(output.location) }
    @recorder.note_depth(deepest)
  }

  outputs = @tree.outputs(id)
  for output in outputs { @state.words[output.location] = output.value }
  counts.reused += 1
  counts.overhead_cycles += outputs.size
  counts.skipped_cycles += answer.cycles
  cycles = answer.cycles
  @tree.note_reuse(id)
  cycles
}

fn Machine.leave(edit self, cycles_left: Int) -> Progress {
  frame = @frames.pop() else panic("only a running call can return")
  _ = @state.swap_locals(frame.caller_locals)
  if @program.routines[frame.routine].is_marked { @remember(frame, cycles_left) }
  Progress { at: frame.return_to, cycles_left }
}

// Stores a marked call that has just returned, or counts the reason why it can't be.
fn Machine.remember(edit self, frame: Frame, cycles_left: Int) {
  edit counts = @counts[frame.routine]
  if @recorder.is_recording_at(@frames.size + 1) {
    @recorder.finish(@state, cycles_left, edit @scratch)
    if @tree.store(frame.routine, @scratch) { counts.recorded += 1 } else { counts.overflowed += 1 }
  } else if @device_uses > frame.earlier_device_uses {
    counts.touched_device += 1
  } else {
    counts.overflowed += 1
  }
}
