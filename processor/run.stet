// A run, from its arguments to its report or its fault.

part of machine

pub fn Machine.run(
  edit self,
  edit devices: any Devices,
  subroutine: Subroutine,
  arguments: [u32],
  max_cycles: Cycles?,
  profiled: Bool,
) -> Report fails Fault {
  spec budget = (old @meter).budget.for_run(max_cycles).total
  spec ending = (old self).plain_run(subroutine, arguments, budget)
  spec cycles = budget - ending.cycles_left
  require arguments.size <= shared_count
  require subroutine.is_among(@program.names), "the subroutine has to be from this core's program"

  // Only a run that was given a limit can run out of cycles. With none, the plain processor's
  // budget is more than it needs, and any larger one would do as well (`spare_cycles_are_unused`).
  claim ending.stop != :fault(:out_of_cycles) or max_cycles is not none
  claim if fails Fault(found) { found.reason != :out_of_cycles or max_cycles is not none }

  // A run uses a device just when the plain processor would. If it doesn't, it ends the same way.
  claim (@device_uses > 0) == (ending.stop == :at_device)
  claim @device_uses > 0 or @is_like(ending)
  claim if ending.stop == :returned {
    succeeds and result.result == ending.words[0] and reports_cycles(result, cycles)
  }

  claim if ending.stop is :fault(expected) {
    fails Fault(found)
      and found.reason == expected
      and @is_fault_at(found, ending.callee else subroutine.number, ending.at)
      and found.report.result == ending.words[0]
      and reports_cycles(found.report, cycles)
  }

  // Only a word that's protected is ever said to be, so with no range there's no such fault.
  claim if fails Fault(found) and found.reason is :protected_address(address) {
    @protected.covers(memory_start + address)
  }

  // A run that's asked for a profile has one, however it ends, and it adds up.
  claim if succeeds { @has_profile(result, profiled) }
  claim if fails Fault(found) { @has_profile(found.report, profiled) }

  @state.words[..arguments.size].copy_from(arguments)

  // A fault leaves its calls unfinished.
  @frames.clear()
  @recorder.abandon()
  @counts = List.filled(@program.routines.size, Counts {})
  @device_uses = 0
  @meter.restart(max_cycles)

  var profiler: Profiler? = if profiled { Profiler.new(@marks, @tree) } else { none }
  (progress, fault) = @execute(edit devices, edit profiler, subroutine.number, @meter.allowance())
  plain_cycles = @meter.reading(progress.cycles_left)
  var report = Report {
    result: @state.words[0],
    plain_cycles: capped(plain_cycles),
    executed_cycles: @meter.executed(progress.cycles_left),
    by_subroutine: replace(edit @counts, []),
    names: @program.names,
    is_capped: plain_cycles > Int.max_value(),
  }

  if edit profiler is some(asked) { report.profile = asked.finish(report, @tree) }
  reason = fault else return report

  frame = @frames.last() else panic("only a running call can fault")
  instruction = progress.at - @program.routines[frame.routine].entry
  fail Fault { reason, subroutine: @program.names[frame.routine], instruction, report }
}

// Calls a subroutine, and goes on until it returns or there's a fault. The interpreter runs most
// instructions, and pauses for those that are dealt with here.
fn Machine.execute(
  edit self,
  edit devices: any Devices,
  edit profiler: Profiler?,
  routine: u32,
  cycles_left: Cycles,
) -> (Progress, FaultReason?) {
  spec ending = (old self).plain_call(routine, cycles_left)
  proved require @is_timed(cycles_left)
  proved require @frames.is_empty() and @recorder.watch() is none and @device_uses == 0
  proved require @suits(profiler)
  claim @suits(profiler) and (profiler is none) == (old profiler is none)
  claim @is_timed(result.0.cycles_left) and @meter.budget.total == old @meter.budget.total
  claim result.1 is not some(:out_of_cycles) or old @meter.limit is not none
  claim result.1 is not some(:protected_address(address))
    or @protected.covers(memory_start + address)
  claim (ending.stop == :at_device) == (@device_uses > 0)
  claim if ending.stop != :at_device { @has_stopped_like(ending, routine, result.0, result.1) }

  var progress = Progress { at: 0, cycles_left }
  spec goal = @outcome(@after_calling(routine, progress))
  proof stop_ends_the_run(@plain(), @frames, @after_calling(routine, progress))
  progress = @call(edit profiler, routine, progress)
  while not @frames.is_empty() {
    invariant @plain() == (old self).plain() and @state.words.size == old @state.words.size
    invariant @recorder.capacity == old @recorder.capacity and @tree.capacity == old @tree.capacity
    invariant @protected.is_intact(old @state.words, @state.words)
    invariant @meter.has_limits_of(old @meter)
    invariant @suits(profiler) and (profiler is none) == (old profiler is none)
    invariant @is_timed(progress.cycles_left) and @is_watching(@ahead(progress))
    invariant @is_heading_for(goal, progress)

    pause = @run_to_pause(edit progress)
    proof {
      rest = @plain().run(@point(progress))
      unfold @plain().run(@point(progress))
      if rest.stop != :returned { stop_ends_the_run(@plain(), @frames, rest) }
    }

    instruction = @program.code[progress.at]
    after = Progress { at: progress.at + 1, cycles_left: progress.cycles_left - instruction.cycles }
    progress = match pause {
      :fault(:out_of_cycles) if @meter.limit is none => {
        panic("it takes centuries to really run more cycles than an Int can count")
      }
      :fault(reason) => return (progress, reason)
      :call if @frames.size >= @max_depth => return (progress, :too_deep)
      :call => @call(edit profiler, instruction.target, after)
      :leave => @leave(edit profiler, Progress { ..after, at: progress.at })
      :input | :output => {
        channel = @state.words[instruction.right] +% instruction.constant
        if not @use_device(edit devices, instruction, channel) {
          return (progress, :no_device(channel))
        }

        after
      }
    }
  }

  proof stop_ends_the_run(@plain(), @frames, @ahead(progress))
  (progress, none)
}

// Runs instructions up to the next call, return, device or fault.
inline fn Machine.run_to_pause(edit self, edit progress: Progress) -> Pause {
  proved require @is_timed(progress.cycles_left) and @is_watching(@ahead(progress))
  proved require not @frames.is_empty()
  claim identical(self, Machine { ..old self, state: @state, recorder: @recorder })
  claim @program.code.get(progress.at) is some(next)
    and result == pause_of(next, progress.point(@state.words, @frames.size, 0), @protected)
  claim @is_timed(progress.cycles_left)
  claim if result is :call | :leave { @is_watching(@ahead(progress)) }
  claim @outcome(@ahead(progress)) == (old self).outcome((old self).ahead(old progress))

  spec watch = @recorder.watch()
  var trace: ProofOnly<List<Event>> = proof_only([])
  pause = interpret(
    @program.code,
    @protected,
    edit @state,
    edit @recorder,
    edit progress,
    proof_only(@plain()),
    proof_only(@frames.size),
    proof_only(SpecCycles { cycles: @meter.budget.spare }),
    edit trace,
  )

  proof {
    rest = @ahead(progress)
    outcome_ignores_past(@plain(), @frames, rest, trace, @frames.size)
    if pause is :call | :leave {
      advance(@plain(), @frames, rest, trace, 0, watch, @recorder.watch())
    }
  }

  pause
}

// Returns whether a device answered.
fn Machine.use_device(
  edit self,
  edit devices: any Devices,
  instruction: Instruction,
  channel: u32,
) -> Bool {
  proved require instruction.opcode is :input | :output
  claim not @recorder.is_recording() and @device_uses == old @device_uses + 1

  @device_uses += 1
  @recorder.abandon()
  if instruction.opcode is :output {
    return devices.output(channel, @state.words[instruction.left])
  }

  @state.words[instruction.to] = devices.input(channel) else return false
  true
}
