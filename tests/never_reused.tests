// The calls that have to run, even though their inputs repeat.

import ../recall { Builder, Code, Core, Counts, Fault, Options, Subroutine }
import ../registers { r0, r1, t0, t1 }
import ./helpers { Counter, marked, small_core, unmarked }

test "a device spoils each call around it, and no other" {
  var builder = Builder.new(), counter = Counter {}
  seven = marked(edit builder, "seven", (edit code) => code.move(r1, 7))
  eight = marked(edit builder, "eight", (edit code) => code.move(r1, 8))
  is_input = each(false, true)
  device = unmarked(edit builder, "device", (edit code) => {
    if is_input { code.input(t0, 0) } else { code.output(t0, 0) }
  })

  inner = marked(edit builder, "inner", (edit code) => {
    for subroutine in [seven, device, eight] { code.call(subroutine) }
  })

  outer = marked(edit builder, "outer", (edit code) => code.call(inner))
  var core = small_core(builder)
  _ = core.run_with(edit counter, outer)
  report = core.run_with(edit counter, outer)
  expect Int(counter.count) + counter.written.size == 2
  expect report.counts(outer).touched_device == 1 and report.counts(inner).touched_device == 1
  expect report.counts(seven).reused == 1 and report.counts(eight).reused == 1
}

test "a subroutine's calls that avoid its device are still reused" {
  var builder = Builder.new(), counter = Counter {}
  warn = marked(edit builder, "warn", (edit code) => {
    done = code.label()
    code.branch(r0, :less, 10, done)
    code.output(r0, 0)
    code.place(done)
  })

  var core = small_core(builder), reused = List<Int>()
  for level in [u32(10), 3, 10, 3] {
    reused.push(core.run_with(edit counter, warn, [level]).total().reused)
  }

  expect reused == [0, 0, 0, 1] and counter.written == [10, 10]
}

// It reads r0 and then that many words, or writes them.
fn sweep(edit builder: Builder, is_write: Bool) -> Subroutine {
  marked(edit builder, "sweep", (edit code) => {
    top = code.label()
    code.place(top)
    if is_write { code.store(t0, t0) } else { code.load(t1, t0) }
    code.add(t0, t0, 1)
    code.branch(t0, :less, r0, top)
  })
}

test "a call may fill the recording space, but one more location is too many" {
  var builder = Builder.new()
  f = sweep(edit builder, is_write: each(false, true))
  var core = Core.new(builder.finish())
  expect core.run(f, [255]).total().recorded == 1 and core.run(f, [255]).total().reused == 1
  for _ in 0..2 { expect core.run(f, [256]).total().overflowed == 1 }
}

test "a skipped call takes up room in its caller's recording" {
  var builder = Builder.new()
  inner = sweep(edit builder, is_write: each(false, true))
  outer = marked(edit builder, "outer", (edit code) => {
    code.move(r1, 0)
    code.call(inner)
  })

  var core = Core.new(builder.finish(), Options { recording_size: 4 })
  for pass in 0..3 {
    report = core.run(outer, [3])
    expect report.counts(outer).overflowed == 1 and report.counts(inner).reused == min(pass, 1)
  }
}

test "a call that's too large for the whole tree counts as an overflow" {
  var builder = Builder.new()
  f = sweep(edit builder, is_write: false)
  var core = Core.new(builder.finish(), Options { tree_size: 4 })
  expect core.run(f, [2]).total().recorded == 1
  for _ in 0..2 { expect core.run(f, [3]).total().overflowed == 1 }
}

fn load_three_words(edit code: Code) {
  for address in 0..3 { code.load(t0, address) }
}

test "a call that overflows and touches a device counts for the device, whichever came first" {
  var builder = Builder.new(), counter = Counter {}
  f = marked(edit builder, "f", (edit code) => {
    load_three_words(edit code)
    code.output(t0, 0)
  })

  g = marked(edit builder, "g", (edit code) => {
    code.output(t0, 0)
    load_three_words(edit code)
  })

  h = marked(edit builder, "h", load_three_words)
  var core = Core.new(builder.finish(), Options { recording_size: 2 })
  for subroutine in [f, g] {
    expect core.run_with(edit counter, subroutine).total()
      is Counts { touched_device: 1, overflowed: 0, .. }
  }

  expect core.run_with(edit counter, h).total() is Counts { touched_device: 0, overflowed: 1, .. }
}

test "a call that faults is never recorded" {
  var builder = Builder.new()
  f = marked(edit builder, "f", (edit code) => code.divide(r0, r0, r1))
  var core = small_core(builder)
  for _ in 0..2 {
    expect core.run(f, [1, 0]) fails Fault { reason: :divide_by_zero, .. }
  }

  expect core.run(f, [6, 2]).result == 3
}

test "skipping doesn't hide calls that are nested too deep" {
  var builder = Builder.new()
  leaf = marked(edit builder, "leaf", (edit code) => code.move(r0, 1))
  middle = marked(edit builder, "middle", (edit code) => code.call(leaf))
  top = unmarked(edit builder, "top", (edit code) => code.call(middle))
  var core = Core.new(builder.finish(), Options { max_depth: 2 })
  if each(false, true) { _ = core.run(leaf) }
  _ = core.run(middle)
  expect core.run(middle).counts(middle).reused == 1
  expect core.run(top) fails Fault { reason: :too_deep, subroutine: "middle", .. }
}

test "a call that outlives a full tree still knows how deep it goes" {
  var builder = Builder.new()
  leaf = unmarked(edit builder, "leaf", (edit code) => code.move(r0, 1))
  middle = marked(edit builder, "middle", (edit code) => code.call(leaf))
  top = unmarked(edit builder, "top", (edit code) => code.call(middle))
  filler = marked(edit builder, "filler", (edit code) => code.move(t0, r0))
  var core = Core.new(builder.finish(), Options { max_depth: 2, tree_size: 8 })
  for value in 0..4 {
    _ = core.run(middle)
    _ = core.run(filler, [u32(value)])
  }

  expect core.run(filler, [0]).total().reused == 0 and core.run(middle).total().reused == 1
  expect core.run(top) fails Fault { reason: :too_deep, subroutine: "middle", .. }
}

test "skipping doesn't carry a run past max_cycles" {
  var builder = Builder.new()
  f = marked(edit builder, "f", (edit code) => code.move(r0, 1))
  var core = small_core(builder)
  _ = core.run(f)
  expect core.run(f, max_cycles: 3).total().reused == 1
  expect core.run(f, max_cycles: 2) fails Fault { reason: :out_of_cycles, instruction: 1, .. }
}
