// What it takes for a call in the tree to be safe to reuse. None of this is built.

import ./instruction { local_count, zero_slot }
import ./meter { too_many }
import ./plain { PlainCore, Point }
import ./replay { inputs_decide, run_is_accounted_for }
import ./state { PastCall, has_values, locals_of }
import ./trace { lists_inputs, lists_outputs, place_count }
import ./tree { Stored }

// Whether a point is the start of a call of this subroutine, on a core with `size` locations.
internal spec fn is_entry(plain: PlainCore, point: Point, routine: Int, size: Int) -> Bool {
  point.at == plain.entry_of(routine)
    and point.words.size == size
    and locals_of(point.words) == [0; local_count]
    and point.words[zero_slot] == 0
}

internal spec fn cycles_of(plain: PlainCore, start: Point) -> Int {
  start.cycles_left - plain.run(start).cycles_left
}

// Whether `call` has all that the plain processor reads and writes from `start`. That has to be a
// call that returns, with no fault and no device, and that touches at most `capacity` locations.
internal spec fn describes(plain: PlainCore, call: PastCall, start: Point, capacity: Int) -> Bool {
  ending = plain.run(start)
  ending.stop == :returned
    and place_count(ending.trace, start.words.size) <= capacity
    and lists_inputs(call.inputs, ending.trace, start.words.size)
    and lists_outputs(call.outputs, ending.trace, ending.words)
    and call.cycles == min(cycles_of(plain, start), too_many)
    and call.nesting == ending.deepest - start.depth
}

// Whether a call really happened, and took at most `longest` cycles.
internal spec fn is_genuine(
  plain: PlainCore,
  stored: Stored,
  size: Int,
  capacity: Int,
  longest: Int,
) -> Bool {
  opaque

  any start: Point {
    is_entry(plain, start, stored.routine, size)
      and describes(plain, stored.call, start, capacity)
      and cycles_of(plain, start) <= longest
  }
}

internal proof fn stay_genuine(
  plain: PlainCore,
  calls: [Stored],
  size: Int,
  capacity: Int,
  longest: Int,
  longer: Int,
) {
  require longest <= longer
  require every stored in calls { is_genuine(plain, stored, size, capacity, longest) }
  claim every stored in calls { is_genuine(plain, stored, size, capacity, longer) }
}

// A genuine call describes any later one that has its inputs, and the cycles and depth to finish.
internal proof fn match_is_described(
  plain: PlainCore,
  stored: Stored,
  start: Point,
  capacity: Int,
  longest: Int,
) {
  spec size = start.words.size
  spec is_described =
    describes(plain, stored.call, start, capacity) and cycles_of(plain, start) <= longest

  require is_genuine(plain, stored, size, capacity, longest),
    is_entry(plain, start, stored.routine, size)
  require has_values(start.words, stored.call.inputs)
  require start.cycles_left
    >= if stored.call.cycles < too_many { Int(stored.call.cycles) } else { longest }
  require start.depth + stored.call.nesting <= plain.max_depth

  claim is_described

  prove every first: Point {
    if is_entry(plain, first, stored.routine, size)
        and describes(plain, stored.call, first, capacity)
        and cycles_of(plain, first) <= longest {
      is_described
    }
  } by {
    run_is_accounted_for(plain, first)
    inputs_decide(plain, first, start)
  }
}
