// The terms that the claims on a Machine use. None of this is built.

part of machine

spec fn Machine.plain(self) -> PlainCore {
  PlainCore { program: @program, max_depth: @max_depth, protected: @protected }
}

// The plain processor with no range.
spec fn Machine.unprotected(self) -> PlainCore {
  PlainCore { ..@plain(), protected: AddressRange {} }
}

// What the stored calls are measured against. It has no range, since they outlast any change to
// that.
spec fn Machine.bounds(self) -> Bounds {
  Bounds {
    plain: @unprotected(),
    size: @state.words.size,
    capacity: @recorder.capacity,
    longest: @meter.budget.longest,
  }
}

// Where the plain processor would be.
spec fn Machine.point(self, progress: Progress) -> Point {
  progress.point(@state.words, @frames.size, @meter.budget.spare)
}

// How the running call would end from here, if nothing more were skipped.
spec fn Machine.ahead(self, progress: Progress) -> Ending { ahead(@plain(), @point(progress)) }

// Where a call would start, if it were made now.
spec fn Machine.entered(self, routine: u32, cycles_left: Int) -> Point {
  @plain().entered(routine, @state.words, cycles_left + @meter.budget.spare, @frames.size + 1)
}

// How it would end, if it were run.
spec fn Machine.plain_call(self, routine: u32, cycles_left: Int) -> Ending {
  @plain().run(@entered(routine, cycles_left))
}

// How the running call would end, if it made that call and then went on from `after`.
spec fn Machine.after_calling(self, routine: u32, after: Progress) -> Ending {
  resumed(
    @plain(),
    routine,
    @plain_call(routine, after.cycles_left),
    after.at,
    locals_of(@state.words),
    @frames.size,
  )
}

// How the whole run would end, if the running call ended like this.
spec fn Machine.outcome(self, ending: Ending) -> Ending { outcome(@plain(), @frames, ending) }

// Whether the run will still end as `goal` does. Past a device, it only matters that both use one.
spec fn Machine.is_heading_for(self, goal: Ending, progress: Progress) -> Bool {
  @device_uses >= 0
    and if @device_uses == 0 { @outcome(@ahead(progress)) == goal } else { goal.stop == :at_device }
}

// How a run would end on the plain processor, with these arguments in the first registers.
spec fn Machine.plain_run(
  self,
  subroutine: Subroutine,
  arguments: [u32],
  max_cycles: Int,
) -> Ending {
  words = arguments + @state.words[min(arguments.size, shared_count)..]
  @plain().run(@plain().entered(subroutine.number, words, max_cycles, 1))
}

// Whether the shared registers and memory that the host sees are as the plain processor left them.
spec fn Machine.is_like(self, ending: Ending) -> Bool {
  @registers() == ending.words[..shared_count] and @memory() == ending.words[memory_start..]
}

// Whether a run of a subroutine has stopped where, when and how the plain processor's did.
spec fn Machine.has_stopped_like(
  self,
  ending: Ending,
  routine: u32,
  progress: Progress,
  fault: FaultReason?,
) -> Bool {
  @is_like(ending)
    and progress.cycles_left + @meter.budget.spare == ending.cycles_left
    and if fault is some(reason) {
      ending.stop == :fault(reason)
        and progress.at == ending.at
        and @frames.last() is some(frame)
        and frame.routine == (ending.callee else routine)
    } else {
      ending.stop == :returned
    }
}

// Whether a fault names this subroutine, and the instruction at this address.
spec fn Machine.is_fault_at(self, fault: Fault, routine: Int, at: Int) -> Bool {
  @program.names.get(routine) == fault.subroutine
    and @plain().entry_of(routine) + fault.instruction == at
}

// Whether the open recordings have seen all that their calls have done, given how this one ends.
spec fn Machine.is_watching(self, ending: Ending) -> Bool {
  is_watching(@plain(), @frames, ending, @recorder.watch())
}

// Whether the meter can tell how long the run has taken, and each call that's under way.
spec fn Machine.is_timed(self, cycles_left: Int) -> Bool {
  cycles_left >= 0
    and @meter.measures(0, @meter.budget.total, cycles_left)
    and every frame in @frames {
      @meter.measures(frame.began.cycles, frame.start.cycles_left, cycles_left)
    }
}

// Whether a report is of a run that takes this many cycles on the plain processor.
spec fn reports_cycles(report: Report, cycles: Int) -> Bool {
  report.plain_cycles == min(cycles, Int.max_value())
    and report.is_capped == (cycles > Int.max_value())
}

// Whether a report has a profile just if one was asked for, and that profile adds up.
spec fn Machine.has_profile(self, report: Report, profiled: Bool) -> Bool {
  profile = report.profile else return not profiled
  profiled and adds_up(profile, report.executed_cycles, @tree, @marks)
}

// Whether the profiler, if there is one, knows which subroutines are marked.
spec fn Machine.suits(self, profiler: Profiler?) -> Bool {
  profiler is not some(asked) or asked.marks() == @marks
}
