// Runs random programs that are far too long for the model, and compares their cycles with exact
// sums. The programs read nothing, so each call of a routine takes the same time.

import random
import ../recall { Builder, Core, Counts, Options, Report }
import ../registers { t0 }
import ./helpers { Counter, profile_of, run_numbered }
import ./model { Stopped, price }
import ./programs { Routine, Step, assemble, pick }

const largest = i128(Int.max_value())
const idle = Step.move(t0, :constant(0))
const faulty = Step.compute(:divide, t0, t0, :constant(0))
const device = Step.output(t0, :constant(0))

// Adds a routine that takes just this many cycles, by calling one half as long twice.
fn add_lasting(edit program: List<Routine>, cycles: i128) -> Int {
  steps = if cycles < 10 {
    List.filled(Int(cycles) - 2, idle)
  } else {
    half = Step.call(add_lasting(edit program, (cycles - 6) / 2))
    List.filled(Int(cycles % 2), idle) + [half, half]
  }

  program.push(Routine { is_marked: true, steps })
  program.size - 1
}

// Returns a program and the routines to run. Their lengths crowd around the largest Int.
fn long_program(edit rng: random.Rng) -> (List<Routine>, List<Int>) {
  var program = List<Routine>(), tops = List<Int>()
  for _ in 0..3 {
    about =
      pick(edit rng, [20, largest / 2, largest - 4, largest, largest * 2, largest * largest / 4096])
    tops.push(add_lasting(edit program, about + pick(edit rng, [-2, -1, 0, 0, 1, 2])))
  }

  for _ in 0..4 {
    steps = List.filled_by(1 + rng.below(3), _ => match rng.below(12) {
      0 => faulty
      1 => device
      2 | 3 => idle
      else => Step.call(pick(edit rng, tops))
    })

    tops.push(program.size)
    program.push(Routine { is_marked: rng.chance(0.7), steps })
  }

  (program, tops)
}

// What a core should report of one run, with no figure capped.
type Sums {
  max_cycles: Int?,
  cycles: i128 = 0,
  skipped: List<i128>,  // For each routine.
  own: List<Int>,       // For each routine, the cycles of its instructions that really ran.
  marked_calls: Int = 0,
  device_uses: Int = 0,
}

fn Sums.has_time_for(self, cycles: i128) -> Bool {
  @max_cycles is not some(limit) or @cycles + cycles <= limit
}

// `known` has the cycles of each routine that's been recorded.
fn Sums.call(edit self, program: [Routine], routine: Int, edit known: Map<Int, i128>)
    fails Stopped {
  Routine { is_marked, steps } = program[routine]
  if is_marked { @marked_calls += 1 }
  if known.get(routine) is some(cycles) and @has_time_for(cycles) {
    @cycles += cycles
    @skipped[routine] += cycles
    return
  }

  began = @cycles
  earlier_device_uses = @device_uses
  for at, step in steps + [Step.leave] {
    if not @has_time_for(price(step)) { fail Stopped { reason: :out_of_cycles, routine, at } }
    if step == faulty { fail Stopped { reason: :divide_by_zero, routine, at } }
    if step == device { @device_uses += 1 }
    @cycles += price(step)
    @own[routine] += price(step)
    if step is :call(callee) { @call(program, callee, edit known) }
  }

  if is_marked and @device_uses == earlier_device_uses { known[routine] = @cycles - began }
}

fn Sums.run(edit self, program: [Routine], routine: Int, edit known: Map<Int, i128>) -> Stopped? {
  @call(program, routine, edit known) catch stopped { return stopped }
  none
}

fn expect_figures(report: Report, sums: Sums) {
  skipped = sums.skipped.sum()
  expect report.is_capped == (sums.cycles > largest)
  expect report.plain_cycles == min(sums.cycles, largest)
  expect report.by_subroutine.map(counts => i128(counts.skipped_cycles))
    == sums.skipped.map(cycles => min(cycles, largest))
  expect report.total().skipped_cycles == min(skipped, largest)
  expect report.total().calls == sums.marked_calls
  expect report.total().overhead_cycles == sums.marked_calls
  expect report.net_cycles_saved() == min(skipped, largest) - sums.marked_calls
  expect report.cycles() == sums.cycles - skipped + sums.marked_calls
}

// Returns the sums of each run.
fn compare(edit rng: random.Rng) -> List<Sums> {
  (program, tops) = long_program(edit rng)
  var builder = Builder.new(), counter = Counter {}, known = Map<Int, i128>(), runs = List<Sums>()
  subroutines = assemble(edit builder, program)
  var core = Core.new(builder.finish(), Options { memory_size: 0 })
  for run in 0..20 {
    routine = pick(edit rng, tops)
    limit = pick(edit rng, [30, Int.max_value() / 2, Int.max_value() - 1, Int.max_value()])
    max_cycles: Int? = if rng.chance(0.5) { limit } else { none }
    profiled = run % 2 == 0
    (report, stopped) =
      run_numbered(edit core, edit counter, subroutines[routine], max_cycles, profiled)

    var sums = Sums {
      max_cycles,
      skipped: List.filled(program.size, i128(0)),
      own: List.filled(program.size, 0),
    }

    expect stopped == sums.run(program, routine, edit known)
    expect_figures(report, sums)
    if profiled {
      profile = profile_of(report)
      expect profile.by_subroutine.map(figures => figures.own_cycles) == sums.own
      expect profile.figures(subroutines[routine]).inclusive_cycles == sums.own.sum()
      for number, figures in profile.by_subroutine {
        skipped = sums.skipped[number]
        overhead = report.by_subroutine[number].overhead_cycles
        expect figures.net_cycles_saved == min(skipped, largest) - overhead
        expect figures.is_saving_capped == (sums.cycles > largest and skipped >= largest)
      }
    }

    runs.push(sums)
  }

  runs
}

test "a long run stops only at a limit that was set, and each figure that fits is exact" (
  seed: u64,
) {
  var rng = random.new(seed)
  _ = compare(edit rng)
}

test "long runs often end on each side of the largest Int" {
  var rng = random.new(1), runs = List<Sums>()
  for _ in 0..200 { runs.extend(compare(edit rng)) }
  unlimited = runs.filter(run => run.max_cycles is none)
  for cycles in [largest - 1, largest, largest + 1] {
    expect unlimited.count(run => run.cycles == cycles) > 10
  }

  expect unlimited.count(run => run.skipped.any(cycles => cycles > largest)) > 100
  expect unlimited.count(run => run.cycles > largest and run.device_uses > 0) > 20
  expect runs.count(run => run.max_cycles is not none and run.cycles == largest) > 20
}
