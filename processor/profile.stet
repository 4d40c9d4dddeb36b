// Where a run's cycles went, for a caller who asks.

import ../registers { Register }
import ./program { Subroutine }

// It covers one run, and every subroutine, marked or not.
pub data Profile {
  by_subroutine: List<Figures>,  // In the order they were declared.
  names: Frozen<List<Text>>,     // Of the subroutines, in the same order.
}

// One subroutine's part of a profile. Its cycles are those of instructions that really ran, so
// they leave out overhead, skipped calls and an instruction that faults.
pub data Figures {
  is_marked: Bool,  // As it was during the run.
  calls: Int = 0,  // A skipped call counts, but those inside it don't.
  own_cycles: Int = 0,  // Calling is the caller's cost, and leaving the callee's.
  inclusive_cycles: Int = 0,  // While any call of it was under way, each cycle counted once.
  evicted: Int = 0,  // Its stored calls that were dropped to make room, whoever needed it.
  entries: Int = 0,  // What its calls hold of the tree at the end, with earlier runs' calls.

  // If it's marked, each of its calls is counted in just one of these, when the call is made.
  reused: Int = 0,
  nothing_stored: Int = 0,  // The tree had no call of this subroutine.
  differed: Int = 0,        // Each stored call had an input that differs.
  limited: Int = 0,         // It matched, but had to run because of max_depth or max_cycles.

  // Where they differed, commonest first. In a tie, registers come first, and then lower numbers.
  places: List<Difference> = [],
}

// How many calls differed at a place. That's the first input that differs, in the stored call whose
// inputs agree for longest.
pub data Difference { place: Place, count: Int }

pub type Place = register(Register) | memory(u32)

pub fn Profile.figures(self, subroutine: Subroutine) -> Figures {
  require subroutine.is_among(@names), "the subroutine has to be from the program that was run"

  @by_subroutine[subroutine.number]
}
