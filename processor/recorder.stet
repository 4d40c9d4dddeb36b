// Watches the marked calls that are under way, and works out their inputs and outputs.
//
// An access is noted only in the innermost recording, so it takes constant time however many are
// open. When a recording ends, it's folded into the one around it.

import ./instruction { Instruction, shared_count }
import ./state { Access, Location, MemorySize, PastCall, State, memory_start }

internal type Recorder {
  internal readonly capacity: Size,  // How many different locations one recording may touch.
  open: List<Recording> = [],        // The outermost is first.
  journal: List<Touch> = [],         // The open recordings' touches, one recording after another.
  start: Size = 0,                   // Where the innermost recording's touches begin.

  // For each location, 1 more than the position of its last touch in the journal, or else 0. So the
  // innermost recording has touched a location if this is greater than `start`.
  latest: List<u32>,

  // The uses of registers that may be news to the innermost recording, laid out like an
  // instruction's `shared_uses`. It's 0 if nothing is being recorded. Most instructions need no
  // more than a test against this.
  unseen_uses: u32 = 0,
}
  claim @journal.size - @start <= @capacity
  claim every method { @capacity == old @capacity }

type Recording {
  depth: Int,
  deepest: Int,
  cycles_left: Int,  // When it began.
  outer_start: Size,
  outer_unseen_uses: u32,
}

// One recording's use of one location.
type Touch {
  location: Location,
  first_read: u32,    // Only for an input.
  outer_latest: u32,  // What `latest` had before this touch.
  is_input: Bool,
  is_output: Bool,
}

internal fn Recorder.new(memory_size: MemorySize, capacity: Size) -> Recorder {
  claim result.capacity == capacity

  Recorder { capacity, latest: List.filled(memory_start + memory_size, u32(0)) }
}

internal fn Recorder.is_recording(self) -> Bool { not @open.is_empty() }

// Whether the call at this depth has a recording that's still open. It must have no open callees.
internal fn Recorder.is_recording_at(self, depth: Int) -> Bool {
  @open.last() is some(recording) and recording.depth == depth
}

internal fn Recorder.begin(edit self, depth: Int, cycles_left: Int) {
  @open.push(Recording {
    depth,
    deepest: depth,
    cycles_left,
    outer_start: @start,
    outer_unseen_uses: @unseen_uses,
  })

  @unseen_uses = u32.max_value()
  @start = @journal.size
}

// Call this before the instruction runs.
internal inline fn Recorder.note_registers(edit self, instruction: Instruction, registers: [u32]) {
  if (instruction.shared_uses & @unseen_uses) != 0 { @note_new_registers(instruction, registers) }
}

fn Recorder.note_new_registers(edit self, instruction: Instruction, registers: [u32]) {
  if instruction.left < shared_count { @note_read(instruction.left, registers[instruction.left]) }
  if instruction.right < shared_count {
    @note_read(instruction.right, registers[instruction.right])
  }

  if instruction.to < shared_count { @note_write(instruction.to) }

  // Once a register has been written, reading it is no news either.
  @unseen_uses &= ~(instruction.shared_uses | (instruction.shared_uses >> shared_count))
}

internal fn Recorder.note_read(edit self, location: Location, value: u32) {
  if @is_recording() and @latest[location] <= @start { @add_touch(location, value, is_input: true) }
}

internal fn Recorder.note_write(edit self, location: Location) {
  if not @is_recording() { return }
  latest = @latest[location]
  if latest > @start {
    @journal[latest - 1].is_output = true
  } else {
    @add_touch(location, 0, is_input: false)
  }
}

internal fn Recorder.note_depth(edit self, depth: Int) {
  if edit @open.last() is some(recording) { recording.deepest = max(recording.deepest, depth) }
}

fn Recorder.add_touch(edit self, location: Location, first_read: u32, is_input: Bool) {
  if @journal.size - @start == @capacity { return @abandon() }
  outer_latest = @latest[location]
  @journal.push(Touch { location, first_read, outer_latest, is_input, is_output: not is_input })
  @latest[location] = u32(@journal.size)
}

// Drops every open recording. Whatever spoils one, a device or an overflow, spoils those around it
// too, since they touch all that it touches.
internal fn Recorder.abandon(edit self) {
  for touch in @journal { @latest[touch.location] = 0 }
  @journal.clear()
  @open.clear()
  @start = 0
  @unseen_uses = 0
}

// Ends the innermost recording, and describes its call in `call`, whose lists are reused.
internal fn Recorder.finish(edit self, state: State, cycles_left: Int, edit call: PastCall) {
  claim call.inputs.size <= @capacity and call.outputs.size <= @capacity

  recording = @open.pop() else panic("only an open recording is finished")
  call.cycles = recording.cycles_left - cycles_left
  call.nesting = recording.deepest - recording.depth
  call.inputs.clear()
  call.outputs.clear()
  for touch in @journal[@start..] {
    location = touch.location
    if touch.is_input {
      call.inputs.push(Access { location, value: touch.first_read })
    }

    if touch.is_output {
      call.outputs.push(Access { location, value: state.words[location] })
    }
  }

  if not @is_recording() { return @abandon() }
  @note_depth(recording.deepest)
  @unseen_uses &= recording.outer_unseen_uses
  @fold_into_outer(recording.outer_start)
}

// A location that the outer recording had already touched can't become one of its inputs now. The
// other touches become its own, in the same order.
fn Recorder.fold_into_outer(edit self, outer_start: Size) {
  var kept = @start
  for at in @start..@journal.size {
    touch = @journal[at]
    if touch.outer_latest > outer_start {
      @latest[touch.location] = touch.outer_latest
      if touch.is_output { @journal[touch.outer_latest - 1].is_output = true }
    } else {
      @journal[kept] = touch
      kept += 1
      @latest[touch.location] = u32(kept)
    }
  }

  @journal.truncate(kept)
  if kept - outer_start <= @capacity { @start = outer_start } else { @abandon() }
}
