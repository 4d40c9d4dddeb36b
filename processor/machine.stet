// The inside of a Core, which runs a program and decides which calls to skip.

import ../devices { Devices }
import ./frames {
  Frame, advance, ahead, is_watching, outcome, outcome_ignores_past, popped, resumed,
  stop_ends_the_run,
}
import ./instruction { Instruction, local_count, shared_count, zero_slot }
import ./interpreter { Progress, interpret }
import ./meter { Cycles, Meter, Total, capped }
import ./past { cycles_of, is_entry, is_genuine, match_is_described, stay_genuine }
import ./plain { Ending, PlainCore, Point }
import ./profiler { Miss, Profiler, adds_up }
import ./program { Program, Subroutine }
import ./recorder { Recorder, has_noted }
import ./replay { range_only_stops_stores, run_is_accounted_for }
import ./report { Counts, Fault, FaultReason, Report }
import ./state { AddressRange, MemorySize, PastCall, State, locals_of, memory_start, with_locals }
import ./trace { Event, lists_inputs, place_count }
import ./tree { Stored, Tree, TreeSize }

pub type Depth = Size where it >= 1

pub data Options {
  memory_size: MemorySize = 1 << 16,  // In words.
  max_depth: Depth = 10_000,  // How many calls may be under way, counting the one that `run` makes.

  // How many different shared registers and words of memory a call may touch and still be recorded.
  recording_size: Size = 256,
  tree_size: TreeSize = 1 << 16,
}

pub type Machine {
  program: Program,
  max_depth: Depth,
  marks: List<Bool>,  // For each subroutine. The plain processor knows nothing of them.
  pub readonly protected: AddressRange = AddressRange {},
  state: State,
  recorder: Recorder,
  tree: Tree,
  meter: Meter,
  scratch: PastCall = PastCall {},  // Kept so that a call doesn't allocate.

  // The rest start again with each run.
  frames: List<Frame> = [],
  counts: List<Counts> = [],
  device_uses: Int = 0,
}
  claim @state.words.size == @recorder.location_count() and @state.words[zero_slot] == 0
  claim @marks.size == @tree.entries.size
  claim memory_start + @protected.first + @protected.size <= @state.words.size
  // The tree has only calls that really happened. None of them touched a device or overflowed, but
  // one may have stored to a word that's protected now.
  claim every stored in @tree.stored {
    is_genuine(
      PlainCore { program: @program, max_depth: @max_depth, protected: AddressRange {} },
      stored,
      @state.words.size,
      @recorder.capacity,
      @meter.longest.cycles,
    )
  }
  claim every method except [registers, memory] {
    @unprotected() == (old self).unprotected()
      and @state.words.size == old @state.words.size
      and @recorder.capacity == old @recorder.capacity
      and @tree.capacity == old @tree.capacity
  }
  // No run changes a protected word, or the range, even if it uses a device or faults.
  claim every method except [registers, memory, set_protected] {
    @protected == old @protected and @protected.is_intact(old @state.words, @state.words)
  }

spec fn Machine.plain(self) -> PlainCore {
  PlainCore { program: @program, max_depth: @max_depth, protected: @protected }
}

spec fn Machine.unprotected(self) -> PlainCore {
  PlainCore { ..@plain(), protected: AddressRange {} }
}

// Where the plain processor would be.
spec fn Machine.point(self, progress: Progress) -> Point {
  progress.point(@state.words, @frames.size, @meter.spare.cycles)
}

// How the running call would end from here, if nothing more were skipped.
spec fn Machine.ahead(self, progress: Progress) -> Ending { ahead(@plain(), @point(progress)) }

// Where a call would start, if it were made now.
spec fn Machine.entered(self, routine: u32, cycles_left: Int) -> Point {
  @plain().entered(routine, @state.words, cycles_left + @meter.spare.cycles, @frames.size + 1)
}

// How it would end, if it were run.
spec fn Machine.plain_call(self, routine: u32, cycles_left: Int) -> Ending {
  @plain().run(@entered(routine, cycles_left))
}

// How the running call would end, if it made that call and then went on from `after`.
spec fn Machine.after_calling(self, routine: u32, after: Progress) -> Ending {
  resumed(
    @plain(),
    routine,
    @plain_call(routine, after.cycles_left),
    after.at,
    locals_of(@state.words),
    @frames.size,
  )
}

// How the whole run would end, if the running call ended like this.
spec fn Machine.outcome(self, ending: Ending) -> Ending { outcome(@plain(), @frames, ending) }

// How a run would end on the plain processor, with these arguments in the first registers.
spec fn Machine.plain_run(
  self,
  subroutine: Subroutine,
  arguments: [u32],
  max_cycles: Int,
) -> Ending {
  words = arguments + @state.words[min(arguments.size, shared_count)..]
  @plain().run(@plain().entered(subroutine.number, words, max_cycles, 1))
}

// Whether the shared registers and memory that the host sees are as the plain processor left them.
spec fn Machine.is_like(self, ending: Ending) -> Bool {
  @registers() == ending.words[..shared_count] and @memory() == ending.words[memory_start..]
}

// Whether a fault names this subroutine, and the instruction at this address.
spec fn Machine.is_fault_at(self, fault: Fault, routine: Int, at: Int) -> Bool {
  @program.names.get(routine) == fault.subroutine
    and @plain().entry_of(routine) + fault.instruction == at
}

spec fn Machine.is_watching(self, ending: Ending) -> Bool {
  is_watching(@plain(), @frames, ending, @recorder.watch())
}

// Whether the meter can tell how long the run has taken, and each call that's under way.
spec fn Machine.is_timed(self, cycles_left: Int) -> Bool {
  cycles_left >= 0
    and @meter.measures(0, @meter.budget.cycles, cycles_left)
    and every frame in @frames {
      @meter.measures(frame.began.cycles, frame.start.cycles_left, cycles_left)
    }
}

// Whether a report is of a run that takes this many cycles on the plain processor.
spec fn reports_cycles(report: Report, cycles: Int) -> Bool {
  report.plain_cycles == min(cycles, Int.max_value())
    and report.is_capped == (cycles > Int.max_value())
}

spec fn Machine.has_profile(self, report: Report, profiled: Bool) -> Bool {
  profile = report.profile else return not profiled
  profiled and adds_up(profile, report.executed_cycles, @tree, @marks)
}

spec fn Machine.suits(self, profiler: Profiler?) -> Bool {
  profiler is not some(asked) or asked.marks() == @marks
}

pub fn Machine.new(take program: Program, options: Options) -> Machine {
  claim result.tree.capacity == options.tree_size
  claim result.recorder.capacity == options.recording_size
  claim result.plain()
    == PlainCore { program, max_depth: options.max_depth, protected: AddressRange {} }
  claim result.state.words.size == memory_start + options.memory_size
  claim result.protected.size == 0

  Machine {
    max_depth: options.max_depth,
    marks: program.routines.map(routine => routine.starts_marked),
    state: State.new(options.memory_size),
    recorder: Recorder.new(options.memory_size, options.recording_size),
    tree: Tree.new(program.routines.size, options.tree_size),
    meter: Meter.new(),
    program,
  }
}

pub fn Machine.registers(self) -> edit [u32] { @state.words[..shared_count] }

pub fn Machine.memory(self) -> edit [u32] { @state.words[memory_start..] }

pub fn Machine.is_marked(self, subroutine: Subroutine) -> Bool {
  require subroutine.is_among(@program.names), "the subroutine has to be from this core's program"

  @marks[subroutine.number]
}

pub fn Machine.set_marked(edit self, subroutine: Subroutine, is_marked: Bool) {
  require subroutine.is_among(@program.names), "the subroutine has to be from this core's program"

  // It changes only the one mark and the tree, and the tree only by unmarking.
  claim identical(self, Machine { ..old self, marks: @marks, tree: @tree })
  claim @marks == (old @marks).with_item_at(subroutine.number, is_marked)
  claim if (old @marks)[subroutine.number] and not is_marked {
    @tree.stored == (old @tree.stored).filter(kept => kept.routine != subroutine.number)
  } else {
    identical(@tree, old @tree)
  }

  was_marked = replace(edit @marks[subroutine.number], is_marked)
  if was_marked and not is_marked { @tree.forget(subroutine.number) }
}

pub fn Machine.set_protected(edit self, first: Int, size: Int) {
  require first >= 0 and 0 <= size <= @state.words.size - memory_start - first,
    "the range has to lie within memory"

  // It changes only the range, so every stored call stays.
  claim identical(self, Machine { ..old self, protected: AddressRange { first, size } })

  @protected = AddressRange { first, size }
}

pub fn Machine.run(
  edit self,
  edit devices: any Devices,
  subroutine: Subroutine,
  arguments: [u32],
  max_cycles: Cycles?,
  profiled: Bool = false,
) -> Report fails Fault {
  spec budget = (old @meter).budget_for(max_cycles)
  spec ending = (old self).plain_run(subroutine, arguments, budget)
  spec cycles = budget - ending.cycles_left
  require arguments.size <= shared_count
  require subroutine.is_among(@program.names), "the subroutine has to be from this core's program"

  // Only a run that was given a limit can run out of cycles. With none, the plain processor's
  // budget is more than it needs, and any larger one would do as well (`spare_cycles_are_unused`).
  claim ending.stop != :fault(:out_of_cycles) or max_cycles is not none
  claim if fails Fault(found) { found.reason != :out_of_cycles or max_cycles is not none }

  // A run uses a device just when the plain processor would. If it doesn't, it ends the same way.
  claim (@device_uses > 0) == (ending.stop == :at_device)
  claim @device_uses > 0 or @is_like(ending)
  claim if ending.stop == :returned {
    succeeds and result.result == ending.words[0] and reports_cycles(result, cycles)
  }

  claim if ending.stop is :fault(expected) {
    fails Fault(found)
      and found.reason == expected
      and @is_fault_at(found, ending.callee else subroutine.number, ending.at)
      and found.report.result == ending.words[0]
      and reports_cycles(found.report, cycles)
  }

  // Only a word that's protected is ever said to be, so with no range there's no such fault.
  claim if fails Fault(found) and found.reason is :protected_address(address) {
    @protected.covers(memory_start + address)
  }

  // A run that's asked for a profile has one, however it ends, and it adds up.
  claim if succeeds { @has_profile(result, profiled) }
  claim if fails Fault(found) { @has_profile(found.report, profiled) }

  @state.words[..arguments.size].copy_from(arguments)

  // A fault leaves its calls unfinished.
  @frames.clear()
  @recorder.abandon()
  @counts = List.filled(@program.routines.size, Counts {})
  @device_uses = 0
  @meter.restart(max_cycles)

  var profiler: Profiler? = if profiled { Profiler.new(@marks, @tree) } else { none }
  (progress, fault) = @execute(edit devices, edit profiler, subroutine.number, @meter.allowance())
  plain_cycles = @meter.now(progress.cycles_left)
  var report = Report {
    result: @state.words[0],
    plain_cycles: capped(plain_cycles),
    executed_cycles: @meter.executed(progress.cycles_left),
    by_subroutine: replace(edit @counts, []),
    names: @program.names,
    is_capped: plain_cycles > Int.max_value(),
  }

  if edit profiler is some(asked) { report.profile = asked.finish(report, @tree) }
  reason = fault else return report

  frame = @frames.last() else panic("only a running call can fault")
  instruction = progress.at - @program.routines[frame.routine].entry
  fail Fault { reason, subroutine: @program.names[frame.routine], instruction, report }
}

fn Machine.execute(
  edit self,
  edit devices: any Devices,
  edit profiler: Profiler?,
  routine: u32,
  cycles_left: Cycles,
) -> (Progress, FaultReason?) {
  spec ending = (old self).plain_call(routine, cycles_left)
  proved require @is_timed(cycles_left)
  proved require @frames.is_empty() and @recorder.watch() is none and @device_uses == 0
  proved require @suits(profiler)
  claim @suits(profiler) and (profiler is none) == (old profiler is none)
  claim @is_timed(result.0.cycles_left) and @meter.budget == old @meter.budget
  claim result.1 is not some(:out_of_cycles) or old @meter.limit is not none
  claim result.1 is not some(:protected_address(address))
    or @protected.covers(memory_start + address)
  claim (ending.stop == :at_device) == (@device_uses > 0)
  claim if ending.stop != :at_device {
    @is_like(ending)
      and result.0.cycles_left + @meter.spare.cycles == ending.cycles_left
      and if result.1 is some(reason) {
        ending.stop == :fault(reason)
          and result.0.at == ending.at
          and @frames.last() is some(frame)
          and frame.routine == (ending.callee else routine)
      } else {
        ending.stop == :returned
      }
  }

  var progress = Progress { at: 0, cycles_left }
  spec goal = @outcome(@after_calling(routine, progress))
  proof stop_ends_the_run(@plain(), @frames, @after_calling(routine, progress))
  progress = @call(routine, progress)
  if edit profiler is some(asked) { @profile_call(edit asked, routine, progress.cycles_left) }
  while not @frames.is_empty() {
    invariant @plain() == (old self).plain() and @state.words.size == old @state.words.size
    invariant @recorder.capacity == old @recorder.capacity and @tree.capacity == old @tree.capacity
    invariant @protected.is_intact(old @state.words, @state.words)
    invariant @meter.limit == old @meter.limit and @meter.budget == old @meter.budget
    invariant @suits(profiler) and (profiler is none) == (old profiler is none)
    invariant @is_timed(progress.cycles_left)
    invariant @is_watching(@ahead(progress)) and @device_uses >= 0
    invariant if @device_uses == 0 {
      @outcome(@ahead(progress)) == goal
    } else {
      goal.stop == :at_device
    }

    spec watch = @recorder.watch()
    var trace: ProofOnly<List<Event>> = proof_only([])
    pause = interpret(
      @program.code,
      @protected,
      edit @state,
      edit @recorder,
      edit progress,
      proof_only(@plain()),
      proof_only(@frames.size),
      @meter.spare,
      edit trace,
    )

    proof {
      point = @point(progress)
      rest = @plain().run(point)
      unfold @plain().run(point)
      outcome_ignores_past(@plain(), @frames, rest, trace, @frames.size)
      if rest.stop != :returned { stop_ends_the_run(@plain(), @frames, rest) }
      if pause is :call | :leave {
        prove rest.after(trace, @frames.size) == rest.after(trace, 0)
        advance(@plain(), @frames, rest, trace, 0, watch, @recorder.watch())
      }
    }

    instruction = @program.code[progress.at]
    after = Progress { at: progress.at + 1, cycles_left: progress.cycles_left - instruction.cycles }
    progress = match pause {
      :fault(:out_of_cycles) if @meter.limit is none => {
        panic("it takes centuries to really run more cycles than an Int can count")
      }
      :fault(reason) => return (progress, reason)
      :call if @frames.size >= @max_depth => return (progress, :too_deep)
      :call => @call(instruction.target, after)
      :leave => @leave(Progress { ..after, at: progress.at })
      :input | :output => {
        channel = @state.words[instruction.right] +% instruction.constant
        if not @use_device(edit devices, instruction, channel) {
          return (progress, :no_device(channel))
        }

        after
      }
    }

    if edit profiler is some(asked) {
      if pause is :call {
        @profile_call(edit asked, instruction.target, progress.cycles_left)
      }

      if pause is :leave { asked.note_return(@meter.executed(progress.cycles_left)) }
    }
  }

  proof stop_ends_the_run(@plain(), @frames, @ahead(progress))
  (progress, none)
}

// Tells a profiler of the call that has just been skipped or started.
fn Machine.profile_call(self, edit profiler: Profiler, routine: u32, cycles_left: Int) {
  proved require profiler.marks() == @marks
  claim profiler.marks() == @marks

  now = @meter.executed(cycles_left)
  if not @marks[routine] {
    profiler.note_start(routine, none, now)
  } else if @frames.size > profiler.depth() {
    profiler.note_start(routine, @miss_of(routine), now)
  } else {
    profiler.note_skip(routine)
  }
}

// Why the marked call that has just started wasn't reused. Starting changed none of its inputs, so
// this repeats the call's own search, and a run with no profile needn't keep that.
fn Machine.miss_of(self, routine: u32) -> Miss {
  search = @tree.search(routine, @state)
  id = search.last else return :nothing_stored
  if search.is_match { :limited } else { :differed(@tree.differing_location(id, search.compared)) }
}

// Returns whether a device answered.
fn Machine.use_device(
  edit self,
  edit devices: any Devices,
  instruction: Instruction,
  channel: u32,
) -> Bool {
  proved require instruction.opcode is :input | :output
  claim not @recorder.is_recording() and @device_uses == old @device_uses + 1

  @device_uses += 1
  @recorder.abandon()
  if instruction.opcode is :output {
    return devices.output(channel, @state.words[instruction.left])
  }

  @state.words[instruction.to] = devices.input(channel) else return false
  true
}

// Skips a call or starts it. `after` is just past the instruction that makes it.
fn Machine.call(edit self, number: u32, after: Progress) -> Progress {
  proved require @is_watching(@after_calling(number, after)) and @is_timed(after.cycles_left)
  claim @is_watching(@ahead(result)) and @is_timed(result.cycles_left)
  claim @meter.limit == old @meter.limit and @meter.budget == old @meter.budget
  claim @outcome(@ahead(result)) == (old self).outcome((old self).after_calling(number, after))

  spec watch = @recorder.watch()
  spec called = @after_calling(number, after)
  spec start = @entered(number, after.cycles_left)
  spec ending = @plain().run(start)

  entry = @program.routines[number].entry
  is_marked = @marks[number]
  depth = @frames.size + 1
  if not is_marked {
    @recorder.note_depth(depth)
    prove called.after([], depth) == called
    proof advance(@plain(), @frames, called, [], depth, watch, @recorder.watch())
    proof unfold is_watching(@plain(), @frames, called, watch)
  } else if @try_to_skip(number, after.cycles_left) is some(cycles_left) {
    next = Progress { ..after, cycles_left }
    proof {
      rest = @ahead(next)
      prove called == rest.after(ending.trace, ending.deepest)
      advance(@plain(), @frames, rest, ending.trace, ending.deepest, watch, @recorder.watch())
      outcome_ignores_past(@plain(), @frames, rest, ending.trace, ending.deepest)
    }

    return next
  } else {
    @recorder.begin(depth, @meter.now(after.cycles_left))
  }

  @frames.push(Frame {
    routine: number,
    is_marked,
    return_to: after.at,
    earlier_device_uses: @device_uses,
    caller_locals: @state.swap_locals([0; local_count]),
    start: proof_only(start),
    began: proof_only(Total { cycles: @meter.time(after.cycles_left) }),
  })

  prove @frames[..@frames.size - 1] == old @frames
  prove popped(@plain(), @frames, ending) == called
  prove @ahead(Progress { ..after, at: entry }) == ending
  proof unfold outcome(@plain(), @frames, ending)
  prove @is_watching(ending) by {
    unfold is_watching(@plain(), @frames, ending, @recorder.watch())
  }

  Progress { ..after, at: entry }
}

// If a call repeats one in the tree, does what it would, and returns the cycles that are left.
fn Machine.try_to_skip(edit self, routine: u32, cycles_left: Int) -> Int? {
  spec ending = (old self).plain_call(routine, cycles_left)
  proved require @is_timed(cycles_left)
  claim @frames == old @frames and @is_timed(result else cycles_left)
  claim @meter.limit == old @meter.limit and @meter.budget == old @meter.budget
  claim if result is none {
    @state == old @state and @meter == old @meter and @recorder.watch() == (old @recorder).watch()
  }

  // Every value that the call would read, in its nested calls too, is that of a call in the tree.
  claim if result is not none {
    any stored in old @tree.stored {
      stored.routine == routine
        and lists_inputs(stored.call.inputs, ending.trace, @state.words.size)
    }
  }

  // It would return, with no device and no fault, and wouldn't overflow the recording space.
  claim if result is not none {
    ending.stop == :returned and place_count(ending.trace, @state.words.size) <= @recorder.capacity
  }

  // It would leave these very registers and memory, and this many cycles.
  claim if result is some(left) {
    @state.words == with_locals(ending.words, locals_of(old @state.words))
      and left + @meter.spare.cycles == ending.cycles_left
  }

  // With no limit, it uses up none of the cycles that the instructions are paid for out of.
  claim if result is some(left) and @meter.limit is none { left == cycles_left }

  // The calls around this one depend on all that it would have read, and have all of its effects.
  claim if result is not none {
    has_noted((old @recorder).watch(), @recorder.watch(), ending.trace, ending.deepest)
  }

  search = @tree.search(routine, @state)
  edit counts = @counts[routine]
  counts.calls += 1
  counts.overhead_cycles += 1 + search.compared
  if not search.is_match { return none }

  // A call that would pass a limit has to run, so that it faults where it would have.
  id = search.last else panic("a match has an answer")
  answer = @tree.answer(id)
  deepest = @frames.size + 1 + answer.nesting
  if deepest > @max_depth or not @meter.can_skip(answer.cycles, cycles_left) { return none }

  // So does one that was recorded before a word that it stores to was protected.
  outputs = @tree.outputs(id)
  if @protected.has_any(outputs) { return none }

  spec start = @entered(routine, cycles_left)
  spec longest = @meter.longest.cycles
  proof match_is_described(@unprotected(), @tree.stored[id], start, @recorder.capacity, longest)
  proof range_only_stops_stores(@unprotected(), start, @protected)
  proof run_is_accounted_for(@plain(), start)

  if @recorder.is_recording() {
    @tree.gather_inputs(id, edit @scratch.inputs)
    @recorder.note_skipped(@scratch.inputs, outputs, deepest, proof_only(@plain().run(start).trace))
  }

  @state.apply(outputs, proof_only(@plain().run(start).words))
  prove @state.words == with_locals(@plain().run(start).words, locals_of(old @state.words))
  counts.reused += 1
  counts.overhead_cycles += outputs.size
  counts.skipped_cycles = counts.skipped_cycles.saturating_add(capped(answer.cycles))

  // A skip doubles the bound on how long a call can be, which the stored calls still meet.
  proof stay_genuine(
    @unprotected(),
    @tree.stored,
    @state.words.size,
    @recorder.capacity,
    longest,
    longest * 2,
  )
  exact: ProofOnly<Total> = proof_only(Total { cycles: cycles_of(@plain(), start) })
  left = @meter.skip(answer.cycles, cycles_left, exact)
  @tree.note_reuse(id)
  left
}

// Returns from the running call. `last` is at its final instruction, with that one paid for.
fn Machine.leave(edit self, last: Progress) -> Progress {
  spec ending = (old self).point(last).stopped(:returned)
  proved require @is_watching(ending) and @is_timed(last.cycles_left)
  claim @is_watching(@ahead(result)) and @is_timed(result.cycles_left) and @meter == old @meter
  claim @outcome(@ahead(result)) == (old self).outcome(ending)

  spec watch = @recorder.watch()
  frame = @frames.pop() else panic("only a running call can return")
  _ = @state.swap_locals(frame.caller_locals)
  if frame.is_marked { @remember(frame, last.cycles_left) }
  next = Progress { ..last, at: frame.return_to }
  prove popped(@plain(), old @frames, ending) == @ahead(next).after([], ending.deepest)
  proof outcome_ignores_past(@plain(), @frames, @ahead(next), [], ending.deepest)
  proof if watch is some(open) {
    if open.depth == ending.deepest {
      advance(
        @plain(),
        @frames,
        @ahead(next),
        open.trace,
        open.deepest,
        open.outer,
        @recorder.watch(),
      )
    } else {
      advance(@plain(), @frames, @ahead(next), [], ending.deepest, watch, watch)
    }
  }

  next
}

// Stores a marked call that has just returned, or counts the reason why it can't be.
fn Machine.remember(edit self, frame: Frame, cycles_left: Int) {
  spec whole = (old self).plain().run(frame.start)
  proved require if @recorder.watch() is some(watch) and watch.depth == @frames.size + 1 {
    is_entry(@plain(), frame.start, frame.routine, @state.words.size)
      and whole.stop == :returned
      and whole.trace == watch.trace
      and whole.deepest == watch.deepest
      and whole.cycles_left == cycles_left + @meter.spare.cycles
      and frame.start.depth == watch.depth
      and cycles_left >= 0
      and @meter.measures(watch.began, frame.start.cycles_left, cycles_left)
      and @state.words == with_locals(whole.words, frame.caller_locals)
  }

  claim @frames == old @frames and @state == old @state
  claim if (old @recorder).watch() is some(watch) and watch.depth == @frames.size + 1 {
    has_noted(watch.outer, @recorder.watch(), watch.trace, watch.deepest)
  } else {
    @recorder.watch() == (old @recorder).watch()
  }

  edit counts = @counts[frame.routine]
  if @recorder.is_recording_at(@frames.size + 1) {
    @recorder.finish(@state, @meter.now(cycles_left), edit @scratch)
    proof run_is_accounted_for(@plain(), frame.start)
    proof range_only_stops_stores(@plain(), frame.start, AddressRange {})
    prove is_genuine(
      @unprotected(),
      Stored { routine: frame.routine, call: @scratch },
      @state.words.size,
      @recorder.capacity,
      @meter.longest.cycles,
    )
    if @tree.store(frame.routine, @scratch) { counts.recorded += 1 } else { counts.overflowed += 1 }
  } else if @device_uses > frame.earlier_device_uses {
    counts.touched_device += 1
  } else {
    counts.overflowed += 1
  }
}
