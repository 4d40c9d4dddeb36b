// What it takes for a call in the tree to be safe to reuse. None of this is built.

import ./instruction { local_count, zero_slot }
import ./meter { too_many }
import ./plain { PlainCore, Point }
import ./replay { inputs_decide, run_is_accounted_for }
import ./state { PastCall, has_values, locals_of }
import ./trace { lists_inputs, lists_outputs, place_count }
import ./tree { Stored }

// Whether a point is the start of a call of this subroutine, on a core with `size` locations.
internal spec fn is_entry(plain: PlainCore, point: Point, routine: Int, size: Int) -> Bool {
  point.at == plain.entry_of(routine)
    and point.words.size == size
    and locals_of(point.words) == [0; local_count]
    and point.words[zero_slot] == 0
}

internal spec fn cycles_of(plain: PlainCore, start: Point) -> Int {
  start.cycles_left - plain.run(start).cycles_left
}

// Whether `call` has all that the plain processor reads and writes from `start`. That has to be a
// call that returns, with no fault and no device, and that touches at most `capacity` locations.
internal spec fn describes(plain: PlainCore, call: PastCall, start: Point, capacity: Int) -> Bool {
  ending = plain.run(start)
  ending.stop == :returned
    and place_count(ending.trace, start.words.size) <= capacity
    and lists_inputs(call.inputs, ending.trace, start.words.size)
    and lists_outputs(call.outputs, ending.trace, ending.words)
    and call.cycles == min(cycles_of(plain, start), too_many)
    and call.nesting == ending.deepest - start.depth
}

// The processor that stored calls are measured against, and the bounds that they keep to.
internal spec data Bounds {
  plain: PlainCore,
  size: Int,      // How many locations there are.
  capacity: Int,  // How many of them a call may touch.
  longest: Int,   // How many cycles it may take.
}

// Whether a stored call describes the one that begins at `start`, which keeps to the bounds.
spec fn happens_from(bounds: Bounds, stored: Stored, start: Point) -> Bool {
  is_entry(bounds.plain, start, stored.routine, bounds.size)
    and describes(bounds.plain, stored.call, start, bounds.capacity)
    and cycles_of(bounds.plain, start) <= bounds.longest
}

// Whether a call really happened, within the bounds.
internal spec fn is_genuine(bounds: Bounds, stored: Stored) -> Bool {
  opaque

  any start: Point { happens_from(bounds, stored, start) }
}

internal proof fn stay_genuine(bounds: Bounds, calls: [Stored], longer: Int) {
  require bounds.longest <= longer
  require every stored in calls { is_genuine(bounds, stored) }
  claim every stored in calls { is_genuine(Bounds { ..bounds, longest: longer }, stored) }
}

// A genuine call describes any later one that has its inputs, and the cycles and depth to finish.
internal proof fn match_is_described(bounds: Bounds, stored: Stored, start: Point) {
  spec plain = bounds.plain

  require is_genuine(bounds, stored), is_entry(plain, start, stored.routine, bounds.size)
  require has_values(start.words, stored.call.inputs)
  require start.cycles_left
    >= if stored.call.cycles < too_many { Int(stored.call.cycles) } else { bounds.longest }
  require start.depth + stored.call.nesting <= plain.max_depth

  claim happens_from(bounds, stored, start)

  prove every first: Point {
    if happens_from(bounds, stored, first) { happens_from(bounds, stored, start) }
  } by {
    run_is_accounted_for(plain, first)
    inputs_decide(plain, first, start)
  }
}
