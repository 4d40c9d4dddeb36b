// Runs random programs on the core and on the model, and compares all that a host can see.

import random
import ../recall { Builder, Core, Counts, Figures, Options, Profile, Report, Subroutine }
import ./helpers { Counter, run_numbered }
import ./model { Eviction, Model, Stopped }
import ./programs { Palette, Routine, assemble, memory_size, pick, random_palette, random_program }

// One random program, on a core and on the model.
type Trial {
  palette: Palette,
  program: List<Routine>,
  subroutines: List<Subroutine>,
  model: Model,
  core: Core,
  device: Counter = Counter {},

  // The twin does all that the core does, but is asked for a profile in most runs.
  twin: Core,
  twin_device: Counter = Counter {},
}

// A run that the core has made, and how it ended.
type Run { subroutine: Subroutine, limit: Int?, report: Report, stopped: Stopped? }

fn Trial.new(edit rng: random.Rng, options: Options) -> Trial {
  palette = random_palette(edit rng)
  program = random_program(edit rng, palette)
  var builder = Builder.new()
  subroutines = assemble(edit builder, program)
  core = Core.new(builder.finish(), options)
  model = Model {
    max_depth: options.max_depth,
    recording_size: options.recording_size,
    tree_size: options.tree_size,
  }

  Trial { palette, program, subroutines, model, core, twin: core }
}

// Changes up to three registers or words, as a host might between runs.
fn Trial.disturb(edit self, edit rng: random.Rng) {
  for _ in 0..rng.below(4) {
    value = u32(rng.below(3))
    if rng.chance(0.5) {
      number = Int(pick(edit rng, @palette.shared))
      @core.registers()[number] = value
      @twin.registers()[number] = value
      @model.registers[number] = value
    } else {
      address = rng.below(memory_size)
      @core.memory()[address] = value
      @twin.memory()[address] = value
      @model.memory[address] = value
    }
  }
}

// Marks or unmarks any routine, which may leave it as it was.
fn Trial.change_mark(edit self, edit rng: random.Rng) {
  routine = rng.below(@program.size)
  is_marked = rng.chance(0.7)
  @core.set_marked(@subroutines[routine], is_marked)
  @twin.set_marked(@subroutines[routine], is_marked)
  @program[routine].is_marked = is_marked
  if not is_marked { @model.forget(routine) }
  for at, subroutine in @subroutines {
    expect @core.is_marked(subroutine) == @program[at].is_marked
  }
}

// Protects any range of memory, which may have no words.
fn Trial.move_range(edit self, edit rng: random.Rng) {
  first = rng.below(memory_size)
  size = rng.below(memory_size - first + 1)
  @core.set_protected(first, size)
  @twin.set_protected(first, size)
  @model.protected = List.filled_by(size, offset => first + offset)
}

// Runs any routine on the model and on the core, which have to agree.
fn Trial.run_beside_model(edit self, edit rng: random.Rng) -> Run {
  before = copy @core.memory()
  routine = rng.below(@program.size)
  max_cycles = if rng.chance(0.85) { 400 } else { rng.below(30) }
  expected = @model.run(@program, routine, max_cycles)

  // A run that doesn't reach its limit has to go the same way with none.
  is_limited = expected?.reason == :out_of_cycles or rng.chance(0.5)
  limit: Int? = if is_limited { max_cycles } else { none }
  subroutine = @subroutines[routine]
  (report, stopped) = run_numbered(edit @core, edit @device, subroutine, limit)

  expect stopped == expected and not report.is_capped
  expect @core.registers() == @model.registers and @core.memory() == @model.memory
  expect @model.protected.all(address => @core.memory()[address] == before[address])
  expect @device.count == @model.device_count and @device.written == @model.device_log
  expect report.result == @model.registers[0] and report.plain_cycles == @model.cycles
  expect report.by_subroutine == @model.counts
  expect_totals(report, @model)
  Run { subroutine, limit, report, stopped }
}

// Makes the same run on the twin, which may differ only by having a profile. Returns that profile.
fn Trial.repeat_on_twin(edit self, run: Run, profiled: Bool) -> Profile? {
  (report, stopped) =
    run_numbered(edit @twin, edit @twin_device, run.subroutine, run.limit, profiled)
  expect Report { ..report, profile: none } == run.report and stopped == run.stopped
  expect @twin.registers() == @core.registers() and @twin.memory() == @core.memory()
  expect @twin_device == @device and (report.profile is not none) == profiled
  if report.profile is some(profile) { expect_profile(profile, run.report, @model) }
  report.profile
}

fn expect_totals(report: Report, model: Model) {
  total = Counts {
    calls: model.counts.sum(counts => counts.calls),
    reused: model.counts.sum(counts => counts.reused),
    recorded: model.counts.sum(counts => counts.recorded),
    touched_device: model.counts.sum(counts => counts.touched_device),
    overflowed: model.counts.sum(counts => counts.overflowed),
    skipped_cycles: model.counts.sum(counts => counts.skipped_cycles),
    overhead_cycles: model.counts.sum(counts => counts.overhead_cycles),
  }

  expect report.total() == total
  expect report.cycles() == model.cycles - total.skipped_cycles + total.overhead_cycles
  expect report.net_cycles_saved() == model.cycles - report.cycles()
}

fn expect_profile(profile: Profile, report: Report, model: Model) {
  expect profile.by_subroutine == model.figures
  expect profile.by_subroutine.sum(figures => figures.own_cycles) == report.executed_cycles
  expect profile.by_subroutine.sum(figures => figures.entries) == model.entries_used
  for number, figures in profile.by_subroutine {
    counts = report.by_subroutine[number]
    reasons = figures.nothing_stored + figures.differed + figures.limited
    expect figures.reused + reasons
      == counts.calls
      == if figures.is_marked { figures.calls } else { 0 }
    expect figures.reused == counts.reused
    expect figures.places.sum(difference => difference.count) == figures.differed
  }
}

// No program here can fill a tree of this size.
const roomy = 100_000

// What the comparisons so far have come across.
type Reached {
  totals: List<Counts> = [],
  evictions: List<Eviction> = [],
  figures: List<Figures> = [],
  stopped_stores: List<Profile> = [],  // Of the runs that ended at a protected word.
}

fn Reached.note(edit self, run: Run, profile: Profile?) {
  @totals.push(run.report.total())
  if profile is some(asked) {
    @figures.extend(asked.by_subroutine)
    if run.stopped?.reason is some(:protected_address(_)) { @stopped_stores.push(asked) }
  }
}

fn any_options(edit rng: random.Rng) -> Options {
  Options {
    memory_size,
    max_depth: pick(edit rng, [2, 3, 4, 20]),
    recording_size: pick(edit rng, [0, 2, 3, 5, 8, 8]),
    tree_size: pick(edit rng, [0, 5, 20, 60, roomy, roomy, roomy]),
  }
}

// No call overflows its recording, and the tree holds only a few.
fn crowded_options(edit rng: random.Rng) -> Options {
  max_depth = pick(edit rng, [2, 3, 20])
  Options { memory_size, max_depth, recording_size: 8, tree_size: 1 + rng.below(50) }
}

// Makes some runs of one random program, with changes in between.
fn compare(
  edit rng: random.Rng,
  options: Options,
  runs: Int,
  edit reached: Reached,
  changes_marks: Bool = false,
  changes_range: Bool = false,
) {
  var trial = Trial.new(edit rng, options)
  for earlier_runs in 0..runs {
    trial.disturb(edit rng)
    if changes_marks and rng.chance(0.2) { trial.change_mark(edit rng) }
    if changes_range and rng.chance(0.2) { trial.move_range(edit rng) }

    run = trial.run_beside_model(edit rng)
    profile = trial.repeat_on_twin(run, profiled: earlier_runs % 4 != 1)
    reached.note(run, profile)
  }

  reached.evictions.extend(trial.model.evictions)
}

test "the core agrees with the model on random programs" (seed: u64) {
  var rng = random.new(seed), reached = Reached {}
  for _ in 0..5 { compare(edit rng, any_options(edit rng), 40, edit reached) }
}

test "the core agrees with the model while its tree fills again and again" (seed: u64) {
  var rng = random.new(seed), reached = Reached {}
  for _ in 0..3 {
    compare(edit rng, crowded_options(edit rng), 150, edit reached)
  }
}

test "the core agrees with the model however its marks are changed" (seed: u64) {
  var rng = random.new(seed), reached = Reached {}
  for _ in 0..2 {
    compare(edit rng, any_options(edit rng), 60, edit reached, changes_marks: true)
    compare(edit rng, crowded_options(edit rng), 100, edit reached, changes_marks: true)
  }
}

test "the core agrees with the model however its protected range is changed" (seed: u64) {
  var rng = random.new(seed), reached = Reached {}
  for changes_marks in [false, true] {
    compare(edit rng, any_options(edit rng), 60, edit reached, changes_marks, changes_range: true)
    crowded = crowded_options(edit rng)
    compare(edit rng, crowded, 100, edit reached, changes_marks, changes_range: true)
  }
}

test "random programs often store to a protected word, even in a call that matches" {
  var rng = random.new(1), reached = Reached {}
  for _ in 0..500 {
    compare(edit rng, any_options(edit rng), 40, edit reached, changes_range: true)
  }

  stopped = reached.stopped_stores
  expect stopped.size > 500
  expect stopped.count(profile => profile.by_subroutine.any(figures => figures.limited > 0)) > 50
  expect reached.totals.count(total => total.reused > 0) > 2000
}

test "random programs often reach each thing that can become of a call" {
  var rng = random.new(1), reached = Reached {}
  for _ in 0..500 { compare(edit rng, any_options(edit rng), 40, edit reached) }
  totals = reached.totals
  expect totals.count(total => total.reused > 0) > 2000
  expect totals.count(total => total.reused > 0 and total.recorded > 0) > 100
  expect totals.count(total => total.touched_device > 0) > 500
  expect totals.count(total => total.overflowed > 0) > 500

  profiled = reached.figures
  expect profiled.count(figures => figures.nothing_stored > 0) > 500
  expect profiled.count(figures => figures.differed > 0) > 500
  expect profiled.count(figures => figures.limited > 0) > 50
  expect profiled.count(figures => figures.places.size > 1) > 5
}

test "a crowded tree often has to choose among its calls" {
  var rng = random.new(1), reached = Reached {}
  for _ in 0..200 {
    compare(edit rng, crowded_options(edit rng), 150, edit reached)
  }

  evictions = reached.evictions
  expect evictions.count(eviction => eviction.kept == 0) > 500
  expect evictions.count(eviction => eviction.kept > 1) > 200
  expect evictions.count(eviction => eviction.kept > 0 and eviction.dropped > 0) > 200
  expect evictions.count(eviction => eviction.has_passed_over) > 200
  expect evictions.count(eviction => eviction.was_too_little) > 50
  expect reached.figures.count(figures => figures.evicted > 0 and figures.calls == 0) > 200
}
