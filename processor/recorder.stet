// Watches the marked calls that are under way, and works out their inputs and outputs.

import ./instruction { Instruction, has_bit, shared_count }
import ./journal { Journal, size_counts_places }
import ./meter { too_many }
import ./plain { register_accesses }
import ./state { Access, Location, MemorySize, PastCall, State, has_location, memory_start }
import ./trace { Event, Use, lists_inputs, lists_outputs, lists_writes, place_count, use_in }

internal type Recorder {
  internal readonly capacity: Size,  // How many different locations one recording may touch.
  open: List<Recording> = [],        // The outermost is first.
  journal: Journal,

  // The uses of registers that may be news to the innermost recording, laid out like an
  // instruction's `shared_uses`. It's 0 if nothing is being recorded. Most instructions need no
  // more than a test against this.
  unseen_uses: u32 = 0,
}
  claim @journal.size() <= @capacity and @journal.latest.size >= memory_start
  claim are_in_step(@open, @journal, @unseen_uses)
  claim every method {
    @capacity == old @capacity and @location_count() == (old self).location_count()
  }

type Recording {
  depth: Int,
  deepest: Int,
  began: i128,  // The meter's reading.
  outer_start: Size,
  outer_unseen_uses: u32,
}

// An open recording as the claims see it, with every access that it has been told of.
internal spec data Watch {
  depth: Int,
  deepest: Int,
  began: Int,
  trace: List<Event>,
  outer: Watch?,  // As it was when this one began.
}

internal spec fn Watch.noted(self, trace: [Event], deepest: Int) -> Watch {
  Watch { ..self, trace: @trace + trace, deepest: max(@deepest, deepest) }
}

// Whether the innermost recording has been told of a trace and a depth, or else all were dropped.
internal spec fn has_noted(before: Watch?, after: Watch?, trace: [Event], deepest: Int) -> Bool {
  after is none or (before is some(watch) and after == watch.noted(trace, deepest))
}

// The innermost recording.
internal spec fn Recorder.watch(self) -> Watch? { watch_of(@open, @journal) }

internal spec fn Recorder.location_count(self) -> Int { @journal.latest.size }

spec fn watch_of(open: [Recording], journal: Journal) -> Watch? {
  Recording { depth, deepest, began, .. } = try open.last()
  outer = if journal.outer.last() is some(around) {
    watch_of(open[..open.size - 1], around)
  } else {
    none
  }

  Watch { depth, deepest, began, trace: journal.trace, outer }
}

spec fn are_in_step(open: [Recording], journal: Journal, unseen_uses: u32) -> Bool {
  recording = open.last() else return true
  outer = journal.outer.last() else return false
  recording.outer_start == outer.start
    and recording.deepest >= 0
    and has_seen_the_rest(journal.trace, unseen_uses)
    and are_in_step(open[..open.size - 1], outer, recording.outer_unseen_uses)
}

spec fn has_seen_the_rest(trace: [Event], unseen_uses: u32) -> Bool {
  every n in 0..shared_count {
    (has_bit(unseen_uses, n) or use_in(trace, n).is_touched())
      and (has_bit(unseen_uses, shared_count + n) or use_in(trace, n).is_written)
  }
}

internal fn Recorder.new(memory_size: MemorySize, capacity: Size) -> Recorder {
  claim result.capacity == capacity and result.location_count() == memory_start + memory_size

  Recorder { capacity, journal: Journal.new(memory_size) }
}

internal fn Recorder.is_recording(self) -> Bool {
  claim result == (@watch() is not none)

  not @open.is_empty()
}

// Whether the call at this depth has a recording that's still open. It must have no open callees.
internal fn Recorder.is_recording_at(self, depth: Int) -> Bool {
  claim result == (@watch() is some(watch) and watch.depth == depth)

  @open.last() is some(recording) and recording.depth == depth
}

internal fn Recorder.begin(edit self, depth: Size, now: i128) {
  claim @watch()
    == Watch { depth, deepest: depth, began: now, trace: [], outer: (old self).watch() }

  @open.push(Recording {
    depth,
    deepest: depth,
    began: now,
    outer_start: @journal.start,
    outer_unseen_uses: @unseen_uses,
  })

  @unseen_uses = u32.max_value()
  @journal.begin()
}

// Call this before the instruction runs.
internal inline fn Recorder.note_registers(edit self, instruction: Instruction, words: [u32]) {
  proved require instruction.is_decoded() and words.size == @location_count()
  claim has_noted((old self).watch(), @watch(), register_accesses(instruction, words), 0)

  if (instruction.shared_uses & @unseen_uses) != 0 {
    @note_new_registers(instruction, words)
  } else {
    spec repeats = if @is_recording() { register_accesses(instruction, words) } else { [] }
    @journal.restate(proof_only(@journal.trace + repeats))
  }
}

// Once a register has been written, reading it is no news either.
inline fn without_uses(unseen_uses: u32, uses: u32) -> u32 {
  claim every n in 0..shared_count {
    has_bit(result, n)
      == (has_bit(unseen_uses, n) and not has_bit(uses, n) and not has_bit(uses, shared_count + n))
  }

  claim every n in 0..shared_count {
    has_bit(result, shared_count + n)
      == (has_bit(unseen_uses, shared_count + n) and not has_bit(uses, shared_count + n))
  }

  unseen_uses & ~(uses | (uses >> shared_count))
}

fn Recorder.note_new_registers(edit self, instruction: Instruction, words: [u32]) {
  proved require instruction.is_decoded() and words.size == @location_count()
  claim has_noted((old self).watch(), @watch(), register_accesses(instruction, words), 0)

  if instruction.left < shared_count { @note_read(instruction.left, words[instruction.left]) }
  if instruction.right < shared_count { @note_read(instruction.right, words[instruction.right]) }
  if instruction.to < shared_count { @note_write(instruction.to) }
  prove has_noted((old self).watch(), @watch(), register_accesses(instruction, words), 0) by {
    unfold register_accesses(instruction, words)
  }

  @unseen_uses = without_uses(@unseen_uses, instruction.shared_uses)
}

internal fn Recorder.note_read(edit self, location: Location, value: u32) {
  claim has_noted((old self).watch(), @watch(), [Event.read(location, value)], 0)

  if not @is_recording() { return }
  if @journal.has_touched(location) {
    @journal.restate(proof_only(@journal.trace + [Event.read(location, value)]))
  } else if @journal.size() == @capacity {
    @abandon()
  } else {
    @journal.add(location, value, is_input: true)
  }
}

internal fn Recorder.note_write(edit self, location: Location) {
  claim has_noted((old self).watch(), @watch(), [Event.write(location)], 0)

  if not @is_recording() { return }
  if @journal.has_touched(location) {
    @journal.mark_written(location)
  } else if @journal.size() == @capacity {
    @abandon()
  } else {
    @journal.add(location, 0, is_input: false)
  }
}

internal fn Recorder.note_depth(edit self, depth: Int) {
  claim has_noted((old self).watch(), @watch(), [], depth)

  if edit @open.last() is some(recording) { recording.deepest = max(recording.deepest, depth) }
}

// Notes a skipped call, which leaves the recording as if it had been told of the whole trace.
internal fn Recorder.note_skipped(
  edit self,
  inputs: [Access],
  outputs: [Access],
  deepest: Int,
  trace: ProofOnly<List<Event>>,
) {
  proved require lists_inputs(inputs, trace, @location_count())
    and lists_writes(outputs, trace, @location_count())
  claim has_noted((old self).watch(), @watch(), trace, deepest)

  spec var told = List<Event>()
  for done, input in inputs {
    invariant every location in 0..@location_count() {
      use_in(told, location) == Use {
        input: if has_location(inputs[..done], location) {
          use_in(trace, location).input
        } else {
          none
        },
        is_written: false,
      }
    }

    @note_read(input.location, input.value)
    spec told += [Event.read(input.location, input.value)]
  }

  for done, output in outputs {
    invariant has_noted((old self).watch(), @watch(), told, 0)
    invariant every location in 0..@location_count() {
      use_in(told, location) == Use {
        input: use_in(trace, location).input,
        is_written: has_location(outputs[..done], location),
      }
    }

    @note_write(output.location)
    spec told += [Event.write(output.location)]
  }

  prove every location in 0..@location_count() { use_in(told, location) == use_in(trace, location) }
  @journal.restate(
    proof_only(if @open.is_empty() { @journal.trace } else { old @journal.trace + trace })
  )
  @note_depth(deepest)
}

// Drops every open recording. Whatever spoils one, a device or an overflow, spoils those around it
// too, since they touch all that it touches.
internal fn Recorder.abandon(edit self) {
  claim @watch() is none

  @open.clear()
  @unseen_uses = 0
  @journal.clear()
}

// Ends the innermost recording, and describes its call in `call`, whose lists are reused.
internal fn Recorder.finish(edit self, state: State, now: i128, edit call: PastCall) {
  proved require state.words.size == @location_count()
  claim call.inputs.size <= @capacity and call.outputs.size <= @capacity
  claim (old self).watch() is some(watch)
    and lists_inputs(call.inputs, watch.trace, state.words.size)
    and lists_outputs(call.outputs, watch.trace, state.words)
    and place_count(watch.trace, state.words.size) <= @capacity
    and call.cycles == min(now - watch.began, too_many)
    and call.nesting == watch.deepest - watch.depth
    and has_noted(watch.outer, @watch(), watch.trace, watch.deepest)

  recording = @open.pop() else panic("only an open recording is finished")
  proof size_counts_places(@journal)
  @journal.describe(state, edit call)
  call.cycles = u64(min(now - recording.began, too_many))
  call.nesting = recording.deepest - recording.depth

  if not @open.is_empty() { @journal.fold_into_outer(recording.outer_start) }
  if @open.is_empty() or @journal.size() > @capacity {
    // This does what `abandon` does, which can't be given a journal that's too large.
    @open.clear()
    @unseen_uses = 0
    @journal.clear()
  } else {
    @unseen_uses &= recording.outer_unseen_uses
    @note_depth(recording.deepest)
  }
}
