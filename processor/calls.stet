// One call, from its start to its skip or its return.
//
// `call` asks `try_to_skip` about a marked call, and a skip is the end of it. Any other call goes
// on to `start`, and its instructions run in run.stet's loop. The last of them brings it to
// `leave`, which has `remember` store it if it's marked.

part of machine

// Skips a call or starts it. `after` is just past the instruction that makes it.
fn Machine.call(edit self, edit profiler: Profiler?, routine: u32, after: Progress) -> Progress {
  proved require @is_watching(@after_calling(routine, after)) and @is_timed(after.cycles_left)
  proved require @suits(profiler)
  claim @suits(profiler) and (profiler is none) == (old profiler is none)
  claim @is_watching(@ahead(result)) and @is_timed(result.cycles_left)
  claim @meter.has_limits_of(old @meter)
  claim @outcome(@ahead(result)) == (old self).outcome((old self).after_calling(routine, after))

  spec watch = @recorder.watch()
  spec ending = @plain_call(routine, after.cycles_left)

  if @marks[routine] and @try_to_skip(routine, after.cycles_left) is some(cycles_left) {
    next = Progress { ..after, cycles_left }
    proof {
      rest = @ahead(next)
      advance(@plain(), @frames, rest, ending.trace, ending.deepest, watch, @recorder.watch())
      outcome_ignores_past(@plain(), @frames, rest, ending.trace, ending.deepest)
    }

    if edit profiler is some(asked) { asked.note_skip(routine) }
    return next
  }

  if edit profiler is some(asked) {
    asked.note_start(routine, @miss_of(routine), @meter.executed(after.cycles_left))
  }

  @start(routine, after)
}

// If a call repeats one in the tree, does what it would, and returns the cycles that are left.
fn Machine.try_to_skip(edit self, routine: u32, cycles_left: Int) -> Int? {
  spec ending = (old self).plain_call(routine, cycles_left)
  proved require @is_timed(cycles_left)
  claim @frames == old @frames and @is_timed(result else cycles_left)
  claim @meter.has_limits_of(old @meter)
  claim if result is none {
    @state == old @state and @meter == old @meter and @recorder.watch() == (old @recorder).watch()
  }

  // Every value that the call would read, in its nested calls too, is that of a call in the tree.
  claim if result is not none {
    any stored in old @tree.stored {
      stored.routine == routine
        and lists_inputs(stored.call.inputs, ending.trace, @state.words.size)
    }
  }

  // It would return, with no device and no fault, and wouldn't overflow the recording space.
  claim if result is not none {
    ending.stop == :returned and place_count(ending.trace, @state.words.size) <= @recorder.capacity
  }

  // It would leave these very registers and memory, and this many cycles.
  claim if result is some(left) {
    @state.words == with_locals(ending.words, locals_of(old @state.words))
      and left + @meter.budget.spare == ending.cycles_left
  }

  // With no limit, it uses up none of the cycles that the instructions are paid for out of.
  claim if result is some(left) and @meter.limit is none { left == cycles_left }

  // The calls around this one depend on all that it would have read, and have all of its effects.
  claim if result is not none {
    has_noted((old @recorder).watch(), @recorder.watch(), ending.trace, ending.deepest)
  }

  search = @tree.search(routine, @state)
  edit counts = @counts[routine]
  counts.calls += 1
  counts.overhead_cycles += 1 + search.compared
  if not search.is_match { return none }

  // A call that would pass a limit has to run, so that it faults where it would have.
  id = search.last else panic("a match has an answer")
  answer = @tree.answer(id)
  deepest = @frames.size + 1 + answer.nesting
  if deepest > @max_depth or not @meter.can_skip(answer.cycles, cycles_left) { return none }

  // So does one that was recorded before a word that it stores to was protected.
  outputs = @tree.outputs(id)
  if @protected.has_any(outputs) { return none }

  spec start = @entered(routine, cycles_left)
  proof match_is_described(@bounds(), @tree.stored[id], start)
  proof range_only_stops_stores(@unprotected(), start, @protected)
  proof run_is_accounted_for(@plain(), start)

  if @recorder.is_recording() {
    @tree.gather_inputs(id, edit @scratch.inputs)
    @recorder.note_skipped(@scratch.inputs, outputs, deepest, proof_only(@plain().run(start).trace))
  }

  @state.apply(outputs, proof_only(@plain().run(start).words))
  prove @state.words == with_locals(@plain().run(start).words, locals_of(old @state.words))
  counts.reused += 1
  counts.overhead_cycles += outputs.size
  counts.skipped_cycles = counts.skipped_cycles.saturating_add(capped(answer.cycles))

  // A skip doubles the bound on how long a call can be, which the stored calls still meet.
  proof stay_genuine(@bounds(), @tree.stored, @meter.budget.longest * 2)
  exact: ProofOnly<SpecCycles> = proof_only(SpecCycles { cycles: cycles_of(@plain(), start) })
  left = @meter.skip(answer.cycles, cycles_left, exact)
  @tree.note_reuse(id)
  left
}

// Why a call wasn't skipped, or none if it isn't marked. This repeats the call's own search, so
// that a run with no profile needn't keep that.
fn Machine.miss_of(self, routine: u32) -> Miss? {
  if not @marks[routine] { return none }
  search = @tree.search(routine, @state)
  id = search.last else return :nothing_stored
  if search.is_match { :limited } else { :differed(@tree.differing_location(id, search.compared)) }
}

// Gives a call a frame and its own registers, and begins recording it if it's marked.
inline fn Machine.start(edit self, routine: u32, after: Progress) -> Progress {
  proved require @is_watching(@after_calling(routine, after)) and @is_timed(after.cycles_left)
  claim @is_watching(@ahead(result)) and @is_timed(result.cycles_left) and @meter == old @meter
  claim @outcome(@ahead(result)) == (old self).outcome((old self).after_calling(routine, after))

  spec watch = @recorder.watch()
  spec called = @after_calling(routine, after)
  spec start = @entered(routine, after.cycles_left)
  spec ending = @plain().run(start)

  entry = @program.routines[routine].entry
  is_marked = @marks[routine]
  depth = @frames.size + 1
  if is_marked {
    @recorder.begin(depth, @meter.reading(after.cycles_left))
  } else {
    @recorder.note_depth(depth)
    proof advance(@plain(), @frames, called, [], depth, watch, @recorder.watch())
  }

  @frames.push(Frame {
    routine,
    is_marked,
    return_to: after.at,
    earlier_device_uses: @device_uses,
    caller_locals: @state.swap_locals([0; local_count]),
    start: proof_only(start),
    began: proof_only(SpecCycles { cycles: @meter.spec_reading(after.cycles_left) }),
  })

  prove @frames[..@frames.size - 1] == old @frames
  prove popped(@plain(), @frames, ending) == called
  prove @ahead(Progress { ..after, at: entry }) == ending
  prove @is_watching(ending)

  Progress { ..after, at: entry }
}

// Returns from the running call. `last` is at its final instruction, with that one paid for.
fn Machine.leave(edit self, edit profiler: Profiler?, last: Progress) -> Progress {
  spec ending = (old self).point(last).stopped(:returned)
  proved require @is_watching(ending) and @is_timed(last.cycles_left)
  proved require @suits(profiler)
  claim @suits(profiler) and (profiler is none) == (old profiler is none)
  claim @is_watching(@ahead(result)) and @is_timed(result.cycles_left) and @meter == old @meter
  claim @outcome(@ahead(result)) == (old self).outcome(ending)

  spec watch = @recorder.watch()
  frame = @frames.pop() else panic("only a running call can return")
  _ = @state.swap_locals(frame.caller_locals)
  if frame.is_marked { @remember(frame, last.cycles_left) }
  if edit profiler is some(asked) { asked.note_return(@meter.executed(last.cycles_left)) }

  next = Progress { ..last, at: frame.return_to }
  prove popped(@plain(), old @frames, ending) == @ahead(next).after([], ending.deepest)
  proof outcome_ignores_past(@plain(), @frames, @ahead(next), [], ending.deepest)
  proof if watch is some(open) {
    if open.depth == ending.deepest {
      advance(
        @plain(),
        @frames,
        @ahead(next),
        open.trace,
        open.deepest,
        open.outer,
        @recorder.watch(),
      )
    } else {
      advance(@plain(), @frames, @ahead(next), [], ending.deepest, watch, watch)
    }
  }

  next
}

// Stores a marked call that has just returned, or counts the reason why it can't be.
fn Machine.remember(edit self, frame: Frame, cycles_left: Int) {
  spec whole = (old self).plain().run(frame.start)
  proved require if @recorder.watch() is some(watch) and watch.depth == @frames.size + 1 {
    is_entry(@plain(), frame.start, frame.routine, @state.words.size)
      and whole.stop == :returned
      and whole.trace == watch.trace
      and whole.deepest == watch.deepest
      and whole.cycles_left == cycles_left + @meter.budget.spare
      and frame.start.depth == watch.depth
      and cycles_left >= 0
      and @meter.measures(watch.began, frame.start.cycles_left, cycles_left)
      and @state.words == with_locals(whole.words, frame.caller_locals)
  }

  claim @frames == old @frames and @state == old @state
  claim if (old @recorder).watch() is some(watch) and watch.depth == @frames.size + 1 {
    has_noted(watch.outer, @recorder.watch(), watch.trace, watch.deepest)
  } else {
    @recorder.watch() == (old @recorder).watch()
  }

  edit counts = @counts[frame.routine]
  if @recorder.is_recording_at(@frames.size + 1) {
    @recorder.finish(@state, @meter.reading(cycles_left), edit @scratch)
    proof run_is_accounted_for(@plain(), frame.start)
    proof range_only_stops_stores(@plain(), frame.start, AddressRange {})
    prove is_genuine(@bounds(), Stored { routine: frame.routine, call: @scratch })
    if @tree.store(frame.routine, @scratch) { counts.recorded += 1 } else { counts.overflowed += 1 }
  } else if @device_uses > frame.earlier_device_uses {
    counts.touched_device += 1
  } else {
    counts.overflowed += 1
  }
}
