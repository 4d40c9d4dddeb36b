// Where a run's cycles went, for a caller who asks.

import unicode
import ../registers { Register }
import ./program { Subroutine }

// It covers one run, and every subroutine, marked or not. It's shown as a table.
pub data Profile {
  by_subroutine: List<Figures>,  // In the order they were declared.
  names: Frozen<List<Text>>,     // Of the subroutines, in the same order.
}

// One subroutine's part of a profile. Its cycles are those of instructions that really ran, so
// they leave out overhead, skipped calls and an instruction that faults.
pub data Figures {
  is_marked: Bool,  // As it was during the run.
  calls: Int = 0,  // A skipped call counts, but those inside it don't.
  own_cycles: Int = 0,  // Calling is the caller's cost, and leaving the callee's.
  inclusive_cycles: Int = 0,  // While any call of it was under way, each cycle counted once.
  evicted: Int = 0,  // Its stored calls that were dropped to make room, whoever needed it.
  entries: Int = 0,  // What its calls hold of the tree at the end, with earlier runs' calls.

  // If it's marked, each of its calls is counted in just one of these, when the call is made.
  reused: Int = 0,
  nothing_stored: Int = 0,  // The tree had no call of this subroutine.
  differed: Int = 0,        // Each stored call had an input that differs.
  limited: Int = 0,         // It matched, but would pass a limit or store to a protected word.

  // Where they differed, commonest first. In a tie, registers come first, and then lower numbers.
  places: List<Difference> = [],

  net_cycles_saved: Int = 0,       // As in the report's counts.
  is_saving_capped: Bool = false,  // Whether that's an "at least". No other figure here ever is.
}

// How many calls differed at a place. That's the first input that differs, in the stored call whose
// inputs agree for longest.
pub data Difference { place: Place, count: Int }

pub type Place = register(Register) | memory(u32)

pub Place is Shown {
  fn text(self) -> Text {
    match self {
      :register(register) => "{register.name}"
      :memory(address) => "word {address}"
    }
  }
}

pub fn Profile.figures(self, subroutine: Subroutine) -> Figures {
  require subroutine.is_among(@names), "the subroutine has to be from the program that was run"

  @by_subroutine[subroutine.number]
}

// It has a row for each subroutine that was called, or that holds or lost entries.
pub Profile is Shown {
  fn text(self) -> Text {
    var routines = List.filled_by(@by_subroutine.size, routine => routine)
    routines.retain(routine => @by_subroutine[routine].is_worth_showing())

    // The sort is stable, so ties stay in the order of declaring.
    routines.sort_by(routine => -@by_subroutine[routine].inclusive_cycles)
    var rows: List<List<Text>> = [Column.all.map(column => Text(column.title))]
    for routine in routines {
      rows.push(Column.all.map(column => cell(column, @names[routine], @by_subroutine[routine])))
    }

    unicode.format_table(rows, Column.all.map(column => column.align)).trim_end()
  }
}

fn Figures.is_worth_showing(self) -> Bool { @calls > 0 or @entries > 0 or @evicted > 0 }

table Column     | title: Str       | align: unicode.Align {
  subroutine     | "subroutine"     | :left
  marked         | "marked"         | :left
  calls          | "calls"          | :right
  own            | "own"            | :right
  inclusive      | "inclusive"      | :right
  reused         | "reused"         | :right
  saving         | "net saving"     | :right
  entries        | "entries"        | :right
  evicted        | "evicted"        | :right
  nothing_stored | "nothing stored" | :right
  limit          | "limit"          | :right
  differed       | "differed"       | :right
  places         | "at"             | :left
}

fn cell(column: Column, name: Str, figures: Figures) -> Text {
  match column {
    :subroutine => name
    :marked => if figures.is_marked { "yes" } else { "no" }
    :calls => figures.calls.with_commas()
    :own => figures.own_cycles.with_commas()
    :inclusive => figures.inclusive_cycles.with_commas()
    :reused => figures.reused.with_commas()
    :saving if figures.is_saving_capped => "at least {figures.net_cycles_saved.with_commas()}"
    :saving => figures.net_cycles_saved.with_commas()
    :entries => figures.entries.with_commas()
    :evicted => figures.evicted.with_commas()
    :nothing_stored => figures.nothing_stored.with_commas()
    :limit => figures.limited.with_commas()
    :differed => figures.differed.with_commas()
    :places => {
      commonest = figures.places.first_items(3)
      commonest.map(found => "{found.place} ({found.count.with_commas()})").join(", ")
    }
  }
}
