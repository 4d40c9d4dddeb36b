// Works out a run's profile. It's told of each call and return once the machine has made it, and
// the machine never reads it, so it can't change a run.
//
// Its clock is the run's executed cycles, which a skipped call doesn't move.
//
// Its larger functions aren't inlined, since that would slow a short run with no profile.

import hint
import ../registers { Register }
import ./profile { Difference, Figures, Place, Profile }
import ./report { Report }
import ./state { Location, memory_start }
import ./tree { Tree }

internal type Profiler {
  figures: List<Figures>,  // For each subroutine.
  open_calls: List<Int>,  // For each subroutine, how many of its calls are under way.
  earlier_evictions: List<Int>,  // For each subroutine, in the runs before this one.
  under_way: List<OpenCall> = [],  // The outermost is first.
  differences: Map<(u32, Location), Int> = Map(),  // A count for each subroutine and location.
  clock: Int = 0,  // When it was last told of something.
}

type OpenCall { routine: u32, began: Int }

// Why a marked call wasn't reused.
internal type Miss = nothing_stored | differed(Location) | limited

internal fn Profiler.new(marks: [Bool], tree: Tree) -> Profiler {
  hint.no_inline()
  Profiler {
    figures: marks.map(is_marked => Figures { is_marked }),
    open_calls: List.filled(marks.size, 0),
    earlier_evictions: tree.evicted,
  }
}

internal fn Profiler.depth(self) -> Int { @under_way.size }

internal fn Profiler.note_skip(edit self, routine: u32) {
  @figures[routine].calls += 1
  @figures[routine].reused += 1
}

// `miss` is none if the subroutine isn't marked.
internal fn Profiler.note_start(edit self, routine: u32, miss: Miss?, now: Int) {
  @advance(now)
  edit figures = @figures[routine]
  figures.calls += 1
  match miss {
    none => {}
    some(:nothing_stored) => figures.nothing_stored += 1
    some(:limited) => figures.limited += 1
    some(:differed(location)) => {
      figures.differed += 1
      @differences.increment((routine, location))
    }
  }

  @open_calls[routine] += 1
  @under_way.push(OpenCall { routine, began: now })
}

internal fn Profiler.note_return(edit self, now: Int) {
  @advance(now)
  OpenCall { routine, began } = @under_way.pop() else panic("only a running call can return")
  @open_calls[routine] -= 1

  // In a recursion, the outermost call covers all the others.
  if @open_calls[routine] == 0 { @figures[routine].inclusive_cycles += now - began }
}

// Charges the running call for the cycles up to now.
fn Profiler.advance(edit self, now: Int) {
  if now == @clock { return }
  running = @under_way.last() else panic("only a running call takes cycles")
  @figures[running.routine].own_cycles += now - @clock
  @clock = now
}

internal fn Profiler.finish(take self, report: Report, tree: Tree) -> Profile {
  hint.no_inline()

  // The calls that a fault cut off count up to there.
  while not @under_way.is_empty() { @note_return(report.executed_cycles) }

  for routine, edit figures in @figures {
    figures.evicted = tree.evicted[routine] - @earlier_evictions[routine]
    figures.entries = tree.entries[routine]
    counts = report.by_subroutine[routine]
    figures.net_cycles_saved = counts.net_cycles_saved()
    figures.is_saving_capped = report.is_capped and counts.skipped_cycles == Int.max_value()
  }

  // The registers' locations come before memory's.
  var differences = @differences.entry_list()
  differences.sort_by(entry => (-entry.value, entry.key.1))
  for entry in differences {
    (routine, location) = entry.key
    @figures[routine].places.push(Difference { place: place_at(location), count: entry.value })
  }

  Profile { by_subroutine: take @figures, names: report.names }
}

fn place_at(location: Location) -> Place {
  if location < memory_start {
    :register(Register.all[location])
  } else {
    :memory(location - memory_start)
  }
}
