// The calls that are under way, and what the claims know about the work that they have left.

import ./instruction { local_count }
import ./meter { SpecCycles }
import ./past { is_entry }
import ./plain { Ending, PlainCore, Point }
import ./recorder { Watch, has_noted }
import ./state { Locals }
import ./trace { Event }

internal data Frame {
  routine: u32,
  is_marked: Bool,
  return_to: Int,
  earlier_device_uses: Int,
  caller_locals: Locals,
  start: ProofOnly<Point>,
  began: ProofOnly<SpecCycles>,  // The meter's reading at its start.
}

// How the running call will end. At a depth of 0 there's none, and the run is over.
internal spec fn ahead(plain: PlainCore, point: Point) -> Ending {
  if point.depth == 0 { point.stopped(:returned) } else { plain.run(point) }
}

// How a caller will end, given how its callee does.
internal spec fn resumed(
  plain: PlainCore,
  routine: Int,
  callee: Ending,
  return_to: Int,
  locals: [u32],
  depth: Int,
) -> Ending {
  require locals.size == local_count

  if callee.stop != :returned { return callee.inside(routine) }
  ahead(plain, callee.back_to(return_to, locals, depth)).after(callee.trace, callee.deepest)
}

// The same, for the last of some frames.
internal spec fn popped(plain: PlainCore, frames: [Frame], callee: Ending) -> Ending {
  require frames.size > 0

  frame = frames[frames.size - 1]
  resumed(plain, frame.routine, callee, frame.return_to, frame.caller_locals, frames.size - 1)
}

// How the whole run will end, given how the running call does. It leaves out the trace and depth.
internal spec fn outcome(plain: PlainCore, frames: [Frame], ending: Ending) -> Ending {
  opaque

  if frames.is_empty() { return Ending { ..ending, trace: [], deepest: 0 } }
  outcome(plain, frames[..frames.size - 1], popped(plain, frames, ending))
}

// Whether each open recording has been told of all that its call has done so far. If so, what it
// has seen, followed by what's still to come, is the plain run of that call.
internal spec fn is_watching(
  plain: PlainCore,
  frames: [Frame],
  ending: Ending,
  innermost: Watch?,
) -> Bool {
  opaque

  watch = innermost else return true
  frame = frames.last() else return false
  callers = frames[..frames.size - 1]
  if not watch.depth <= frames.size <= watch.deepest { return false }
  if watch.depth != frames.size {
    return is_watching(plain, callers, popped(plain, frames, ending), watch)
  }

  whole = plain.run(frame.start)
  whole == ending.after(watch.trace, watch.deepest)
    and frame.is_marked
    and is_entry(plain, frame.start, frame.routine, ending.words.size)
    and frame.start.depth == watch.depth
    and frame.began.cycles == watch.began
    and is_watching(plain, callers, popped(plain, frames, whole), watch.outer)
}

// Moving some work from the future to the past changes neither of those.
internal proof fn advance(
  plain: PlainCore,
  frames: [Frame],
  ending: Ending,
  trace: [Event],
  deepest: Int,
  before: Watch?,
  after: Watch?,
) {
  require is_watching(plain, frames, ending.after(trace, deepest), before)
  require has_noted(before, after, trace, deepest)
  claim is_watching(plain, frames, ending, after)

  if after is some(watch) and frames.size > 0 and watch.depth != frames.size {
    advance(
      plain,
      frames[..frames.size - 1],
      popped(plain, frames, ending),
      trace,
      deepest,
      before,
      after,
    )
  }
}

internal proof fn outcome_ignores_past(
  plain: PlainCore,
  frames: [Frame],
  ending: Ending,
  trace: [Event],
  deepest: Int,
) {
  claim outcome(plain, frames, ending.after(trace, deepest)) == outcome(plain, frames, ending)

  unfold outcome(plain, frames, ending.after(trace, deepest))
  if frames.size > 0 {
    outcome_ignores_past(
      plain,
      frames[..frames.size - 1],
      popped(plain, frames, ending),
      trace,
      deepest,
    )
  }
}

internal proof fn stop_ends_the_run(plain: PlainCore, frames: [Frame], ending: Ending) {
  require ending.stop != :returned or frames.is_empty()

  spec seen = if frames.last() is some(frame) { ending.inside(frame.routine) } else { ending }
  claim outcome(plain, frames, ending) == Ending { ..seen, trace: [], deepest: 0 }

  if frames.size > 0 { stop_ends_the_run(plain, frames[..frames.size - 1], seen) }
}
