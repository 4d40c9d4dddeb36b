// The locations that the open recordings have touched.
//
// An access is noted only in the innermost recording, so it takes constant time however many are
// open. When a recording ends, it's folded into the one around it.

import ./state { Access, Location, MemorySize, PastCall, State, has_location, memory_start }
import ./trace {
  Event, Use, have_same_uses, lists_inputs, lists_outputs, no_use, place_count, use_in,
}

internal type Journal {
  touches: List<Touch> = [],          // One recording's after another, the outermost first.
  internal readonly start: Size = 0,  // Where the innermost recording's touches begin.

  // For each location, 1 more than the position of its last touch, or else 0. So the innermost
  // recording has touched a location if this is greater than `start`.
  internal readonly latest: List<u32>,

  // Every access of the innermost recording, and the journal as it was when each open one began.
  internal readonly trace: ProofOnly<List<Event>> = proof_only([]),
  internal readonly outer: ProofOnly<List<Journal>> = proof_only([]),
}
  claim @start <= @touches.size and is_index_of(@touches, @latest)
  claim is_innermost(@touches, @latest, @start)
  claim sums_up(@touches, @latest, @start, @trace)
  claim if @outer.last() is some(outer) {
    is_inside(@touches, @latest, @start, outer.touches, outer.latest)
  }
  claim every method { @latest.size == old @latest.size }

// One recording's use of one location.
type Touch {
  location: Location,
  first_read: u32,    // Only for an input.
  outer_latest: u32,  // What `latest` had before this touch.
  is_input: Bool,
  is_output: Bool,
}

spec fn Touch.use(self) -> Use {
  Use { input: if @is_input { some(Int(@first_read)) } else { none }, is_written: @is_output }
}

spec fn is_index_of(touches: [Touch], latest: [u32]) -> Bool {
  every location, end in latest {
    end == 0 or (end <= touches.size and touches[end - 1].location == location)
  }
}

// Whether each touch from `start` on is the last of its location, and so the only one among them.
spec fn is_innermost(touches: [Touch], latest: [u32], start: Size) -> Bool {
  every at in start..touches.size {
    touches[at].location < latest.size
      and latest[touches[at].location] == at + 1
      and touches[at].use().is_touched()
  }
}

spec fn use_at(touches: [Touch], end: Int, start: Size) -> Use {
  if start < end <= touches.size { touches[end - 1].use() } else { no_use() }
}

spec fn sums_up(touches: [Touch], latest: [u32], start: Size, trace: [Event]) -> Bool {
  every location in 0..latest.size {
    use_in(trace, location) == use_at(touches, latest[location], start)
  }
}

// Whether an outer journal can be got back by undoing the touches from `start` on.
spec fn is_inside(
  touches: [Touch],
  latest: [u32],
  start: Size,
  outer_touches: [Touch],
  outer_latest: [u32],
) -> Bool {
  start == outer_touches.size <= touches.size
    and (every at in 0..start { touches[at] == outer_touches[at] })
    and latest.size == outer_latest.size
    and every location in 0..latest.size {
      end = latest[location]
      outer_latest[location]
        == if start < end <= touches.size { touches[end - 1].outer_latest } else { end }
    }
}

internal fn Journal.new(memory_size: MemorySize) -> Journal {
  claim result.size() == 0 and result.latest.size == memory_start + memory_size

  Journal { latest: List.filled(memory_start + memory_size, u32(0)) }
}

// How many locations the innermost recording has touched.
internal fn Journal.size(self) -> Int { @touches.size - @start }

internal fn Journal.has_touched(self, location: Location) -> Bool { @latest[location] > @start }

internal fn Journal.begin(edit self) {
  claim @outer == old @outer + [old self] and @trace == [] and @size() == 0

  @outer = proof_only(@outer + [self])
  @trace = proof_only([])
  @start = @touches.size
}

internal fn Journal.add(edit self, location: Location, first_read: u32, is_input: Bool) {
  spec event = if is_input { Event.read(location, first_read) } else { Event.write(location) }
  proved require location < @latest.size and not @has_touched(location)
  claim @trace == old @trace + [event]
  claim @outer == old @outer and @size() == (old self).size() + 1

  outer_latest = @latest[location]
  @touches.push(Touch { location, first_read, outer_latest, is_input, is_output: not is_input })
  @latest[location] = u32(@touches.size)
  @trace = proof_only(@trace + [event])
}

internal fn Journal.mark_written(edit self, location: Location) {
  proved require location < @latest.size and @has_touched(location)
  claim @trace == old @trace + [Event.write(location)]
  claim @outer == old @outer and @size() == (old self).size()

  @touches[@latest[location] - 1].is_output = true
  @trace = proof_only(@trace + [Event.write(location)])
}

// Accounts for accesses that change nothing here. It compiles to nothing.
internal inline fn Journal.restate(edit self, take trace: ProofOnly<List<Event>>) {
  proved require have_same_uses(trace, @trace, @latest.size)
  claim @trace == trace and @outer == old @outer and @size() == (old self).size()

  @trace = trace
}

internal fn Journal.clear(edit self) {
  claim @size() == 0

  for touch in @touches { @latest[touch.location] = 0 }
  @touches.clear()
  @start = 0
  @trace = proof_only([])
  @outer = proof_only([])
}

// Replaces the inputs and outputs of `call` with those of the innermost recording.
internal fn Journal.describe(self, state: State, edit call: PastCall) {
  proved require state.words.size == @latest.size
  claim lists_inputs(call.inputs, @trace, state.words.size)
  claim lists_outputs(call.outputs, @trace, state.words)
  claim call.inputs.size <= @size() and call.outputs.size <= @size()

  call.inputs.clear()
  call.outputs.clear()
  for done, touch in @touches[@start..] {
    invariant every at in @start..@start + done {
      if @touches[at].is_input { has_location(call.inputs, @touches[at].location) }
    }

    invariant every at in @start..@start + done {
      if @touches[at].is_output { has_location(call.outputs, @touches[at].location) }
    }

    location = touch.location
    if touch.is_input {
      call.inputs.push(Access { location, value: touch.first_read })
    }

    if touch.is_output {
      call.outputs.push(Access { location, value: state.words[location] })
    }
  }
}

// Ends the innermost recording. A location that the outer one had already touched can't become one
// of its inputs now. The other touches become its own, in the same order.
internal fn Journal.fold_into_outer(edit self, outer_start: Size) {
  proved require @outer.last() is some(outer) and outer.start == outer_start
  claim (old @outer).last() is some(outer)
    and @trace == outer.trace + old @trace
    and @outer == outer.outer

  spec inner = self
  spec outer = @outer[@outer.size - 1]
  var kept = @start
  for at in @start..@touches.size {
    invariant @start <= kept <= at
      and @touches.size == inner.touches.size
      and @latest.size == inner.latest.size
    invariant every later in at..@touches.size { @touches[later] == inner.touches[later] }
    invariant every earlier in 0..outer_start { @touches[earlier] == outer.touches[earlier] }
    invariant every own in outer_start..@start {
      @touches[own] == Touch { ..outer.touches[own], is_output: @touches[own].is_output }
    }

    invariant every own in @start..kept {
      @touches[own].location < @latest.size
        and @latest[@touches[own].location] == own + 1
        and @touches[own].use().is_touched()
    }

    invariant every location in 0..@latest.size {
      is_folded(inner, outer, @touches, @latest[location], at, kept, location)
    }

    touch = @touches[at]
    if touch.outer_latest > outer_start {
      @latest[touch.location] = touch.outer_latest
      if touch.is_output { @touches[touch.outer_latest - 1].is_output = true }
    } else {
      @touches[kept] = touch
      kept += 1
      @latest[touch.location] = u32(kept)
    }
  }

  @touches.truncate(kept)
  @start = outer_start
  @trace = proof_only(outer.trace + @trace)
  @outer = proof_only(outer.outer)
}

// What has become of a location, once the inner touches before `at` have been folded.
spec fn is_folded(
  inner: Journal,
  outer: Journal,
  touches: [Touch],
  end: Int,
  at: Int,
  kept: Int,
  location: Int,
) -> Bool {
  require 0 <= location < inner.latest.size, inner.latest.size == outer.latest.size
  require touches.size == inner.touches.size,
    outer.touches.size == inner.start,
    kept <= touches.size

  inner_end = inner.latest[location]
  outer_end = outer.latest[location]
  is_done = inner.start < inner_end <= at
  if outer_end > outer.start {
    end == (if is_done { outer_end } else { inner_end })
      and touches[outer_end - 1].is_output
        == (outer.touches[outer_end - 1].is_output
          or (is_done and inner.touches[inner_end - 1].is_output))
  } else if is_done {
    inner.start < end <= kept and touches[end - 1] == inner.touches[inner_end - 1]
  } else {
    end == inner_end
  }
}

internal proof fn size_counts_places(journal: Journal) {
  claim place_count(journal.trace, journal.latest.size) <= journal.size()

  touched = range_list(0, journal.latest.size)
    .filter(location => use_in(journal.trace, location).is_touched())
  pigeonhole_in_range(
    touched,
    location => Int(journal.latest.get(location) else 0),
    journal.start + 1,
    journal.touches.size + 1,
  )
}
