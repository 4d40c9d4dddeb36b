// The inside of a Core: what it holds, and what its host may change between runs.
//
// run.stet has a run, from its arguments to its report. calls.stet follows one call, from its start
// to its skip or its return. terms.stet defines the terms that their claims use.

part run, calls, terms

import ../devices { Devices }
import ./frames {
  Frame, advance, ahead, is_watching, outcome, outcome_ignores_past, popped, resumed,
  stop_ends_the_run,
}
import ./instruction { Instruction, local_count, shared_count, zero_slot }
import ./interpreter { Pause, Progress, interpret, pause_of }
import ./meter { Cycles, Meter, SpecCycles, capped }
import ./options { Depth, Options }
import ./past { Bounds, cycles_of, is_entry, is_genuine, match_is_described, stay_genuine }
import ./plain { Ending, PlainCore, Point }
import ./profiler { Miss, Profiler, adds_up }
import ./program { Program, Subroutine }
import ./recorder { Recorder, has_noted }
import ./replay { range_only_stops_stores, run_is_accounted_for }
import ./report { Counts, Fault, FaultReason, Report }
import ./state { AddressRange, PastCall, State, locals_of, memory_start, with_locals }
import ./trace { Event, lists_inputs, place_count }
import ./tree { Stored, Tree }

pub type Machine {
  program: Program,
  max_depth: Depth,
  marks: List<Bool>,  // For each subroutine. The plain processor knows nothing of them.
  pub readonly protected: AddressRange = AddressRange {},
  state: State,
  recorder: Recorder,
  tree: Tree,
  meter: Meter,
  scratch: PastCall = PastCall {},  // Kept so that a call doesn't allocate.

  // The rest start again with each run.
  frames: List<Frame> = [],
  counts: List<Counts> = [],
  device_uses: Int = 0,
}
  claim @state.words.size == @recorder.location_count() and @state.words[zero_slot] == 0
  claim @marks.size == @tree.entries.size
  claim memory_start + @protected.first + @protected.size <= @state.words.size
  // The tree has only calls that really happened. None of them touched a device or overflowed, but
  // one may have stored to a word that's protected now.
  claim every stored in @tree.stored { is_genuine(@bounds(), stored) }
  claim every method except [registers, memory] {
    @unprotected() == (old self).unprotected()
      and @state.words.size == old @state.words.size
      and @recorder.capacity == old @recorder.capacity
      and @tree.capacity == old @tree.capacity
  }
  // No run changes a protected word, or the range, even if it uses a device or faults.
  claim every method except [registers, memory, set_protected] {
    @protected == old @protected and @protected.is_intact(old @state.words, @state.words)
  }

pub fn Machine.new(take program: Program, options: Options) -> Machine {
  claim result.tree.capacity == options.tree_size
  claim result.recorder.capacity == options.recording_size
  claim result.program == program and result.max_depth == options.max_depth
  claim result.state.words.size == memory_start + options.memory_size
  claim result.protected == AddressRange { first: 0, size: 0 }

  Machine {
    max_depth: options.max_depth,
    marks: program.routines.map(routine => routine.starts_marked),
    state: State.new(options.memory_size),
    recorder: Recorder.new(options.memory_size, options.recording_size),
    tree: Tree.new(program.routines.size, options.tree_size),
    meter: Meter.new(),
    program,
  }
}

pub fn Machine.registers(self) -> edit [u32] { @state.words[..shared_count] }

pub fn Machine.memory(self) -> edit [u32] { @state.words[memory_start..] }

pub fn Machine.is_marked(self, subroutine: Subroutine) -> Bool {
  require subroutine.is_among(@program.names), "the subroutine has to be from this core's program"

  @marks[subroutine.number]
}

pub fn Machine.set_marked(edit self, subroutine: Subroutine, is_marked: Bool) {
  require subroutine.is_among(@program.names), "the subroutine has to be from this core's program"

  // It changes only the one mark and the tree, and the tree only by unmarking.
  claim identical(self, Machine { ..old self, marks: @marks, tree: @tree })
  claim @marks == (old @marks).with_item_at(subroutine.number, is_marked)
  claim if (old @marks)[subroutine.number] and not is_marked {
    @tree.stored == (old @tree.stored).filter(kept => kept.routine != subroutine.number)
  } else {
    identical(@tree, old @tree)
  }

  was_marked = replace(edit @marks[subroutine.number], is_marked)
  if was_marked and not is_marked { @tree.forget(subroutine.number) }
}

pub fn Machine.set_protected(edit self, first: Int, size: Int) {
  require first >= 0 and 0 <= size <= @state.words.size - memory_start - first,
    "the range has to lie within memory"

  // It changes only the range, so every stored call stays.
  claim identical(self, Machine { ..old self, protected: AddressRange { first, size } })

  @protected = AddressRange { first, size }
}
