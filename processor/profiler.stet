// Works out a run's profile. It's told of each call and return as the machine makes it, and
// the machine never reads it, so it can't change a run.
//
// Its clock is the run's executed cycles, which a skipped call doesn't move.

import ../registers { Register }
import ./instruction { shared_count }
import ./profile { Difference, Figures, Place, Profile }
import ./report { Report }
import ./state { Location, memory_start }
import ./tree { Tree }

internal type Profiler {
  figures: List<Figures>,  // For each subroutine.
  open_counts: List<Int>,  // For each subroutine, how many of its calls are under way.
  earlier_evictions: List<Int>,  // For each subroutine, in the runs before this one.
  open_calls: List<OpenCall> = [],  // The outermost is first.
  differences: Map<(u32, Location), Int> = Map(),  // A count for each subroutine and location.
  clock: Int = 0,  // When it was last told of something.
}
  claim own_total(@figures) == @clock and has_one_outcome_each(@figures)
  claim every method { @marks() == (old self).marks() }

type OpenCall { routine: u32, began: Int }

// Why a marked call wasn't reused.
internal type Miss = nothing_stored | differed(Location) | limited

spec fn own_total(by_subroutine: [Figures]) -> Int {
  by_subroutine.sum(figures => figures.own_cycles)
}

// Whether each marked call was either reused or given one reason, and no other call was.
spec fn has_one_outcome_each(by_subroutine: [Figures]) -> Bool {
  every figures in by_subroutine {
    figures.reused + figures.nothing_stored + figures.differed + figures.limited
      == if figures.is_marked { figures.calls } else { 0 }
  }
}

spec fn marks_of(by_subroutine: [Figures]) -> [Bool] {
  by_subroutine.map(figures => figures.is_marked)
}

internal spec fn Profiler.marks(self) -> [Bool] { marks_of(@figures) }

// Whether a profile accounts for a run's executed cycles, the tree's entries and the marked calls.
internal spec fn adds_up(
  profile: Profile,
  executed_cycles: Int,
  tree: Tree,
  marks: [Bool],
) -> Bool {
  own_total(profile.by_subroutine) == executed_cycles
    and profile.by_subroutine.sum(figures => figures.entries) == tree.size()
    and has_one_outcome_each(profile.by_subroutine)
    and marks_of(profile.by_subroutine) == marks
}

internal fn Profiler.new(marks: [Bool], tree: Tree) -> Profiler {
  claim result.marks() == marks

  Profiler {
    figures: marks.map(is_marked => Figures { is_marked }),
    open_counts: List.filled(marks.size, 0),
    earlier_evictions: tree.evicted,
  }
}

internal fn Profiler.note_skip(edit self, routine: u32) {
  proved require @marks().get(routine) == true

  @figures[routine].calls += 1
  @figures[routine].reused += 1
}

// `miss` is none if the subroutine isn't marked.
internal fn Profiler.note_start(edit self, routine: u32, miss: Miss?, now: Int) {
  proved require @marks().get(routine) == (miss is not none)

  @advance(now)
  edit figures = @figures[routine]
  figures.calls += 1
  match miss {
    none => {}
    some(:nothing_stored) => figures.nothing_stored += 1
    some(:limited) => figures.limited += 1
    some(:differed(location)) => {
      figures.differed += 1
      @differences.increment((routine, location))
    }
  }

  @open_counts[routine] += 1
  @open_calls.push(OpenCall { routine, began: now })
}

internal fn Profiler.note_return(edit self, now: Int) {
  @advance(now)
  OpenCall { routine, began } = @open_calls.pop() else panic("only a running call can return")
  @open_counts[routine] -= 1

  // In a recursion, the outermost call covers all the others.
  if @open_counts[routine] == 0 { @figures[routine].inclusive_cycles += now - began }
}

// Charges the running call for the cycles up to now.
fn Profiler.advance(edit self, now: Int) {
  if now == @clock { return }
  running = @open_calls.last() else panic("only a running call takes cycles")
  @figures[running.routine].own_cycles += now - @clock
  @clock = now
}

internal fn Profiler.finish(edit self, report: Report, tree: Tree) -> Profile {
  proved require tree.entries.size == @marks().size
  claim adds_up(result, report.executed_cycles, tree, (old self).marks())

  @advance(report.executed_cycles)

  // The calls that a fault cut off count up to there.
  while not @open_calls.is_empty() {
    invariant @clock == report.executed_cycles and @marks() == (old self).marks()

    @note_return(report.executed_cycles)
  }

  // The registers' locations come before memory's.
  var differences = @differences.entry_list()
  var places = List.filled(@figures.size, List<Difference>())
  differences.sort_by(entry => (-entry.value, entry.key.1))
  for entry in differences {
    (routine, location) = entry.key
    places[routine].push(Difference { place: place_at(location), count: entry.value })
  }

  by_subroutine = List.filled_by(@figures.size, routine => {
    counts = report.by_subroutine[routine]
    Figures {
      ..@figures[routine],
      evicted: tree.evicted[routine] - @earlier_evictions[routine],
      entries: tree.entries[routine],
      places: places[routine],
      net_cycles_saved: counts.net_cycles_saved(),
      is_saving_capped: report.is_capped and counts.skipped_cycles == Int.max_value(),
    }
  })

  Profile { by_subroutine, names: report.names }
}

fn place_at(location: Location) -> Place {
  if location < shared_count {
    :register(Register.all[location])
  } else {
    :memory(location - memory_start)
  }
}
