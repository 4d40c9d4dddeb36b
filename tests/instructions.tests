import ../recall { Builder, Code, Condition, Core, Fault, Options, Report }
import ../registers { r0, r1, r15, t0, t7 }
import ./helpers { Counter, fault_of, panics, small_core, unmarked }

fn run(arguments: [u32], write: fn(edit Code)) -> Report {
  var builder = Builder.new()
  f = unmarked(edit builder, "f", write)
  var core = small_core(builder)
  core.run(f, arguments)
}

test "arithmetic is unsigned, and wraps" {
  expect run([0xffff_ffff, 3], (edit code) => code.add(r0, r0, r1)).result == 2
  expect run([1], (edit code) => code.subtract(r0, r0, 2)).result == 0xffff_ffff
  expect run([0x8000_0001], (edit code) => code.multiply(r0, r0, 6)).result == 6
  expect run([0xffff_ffff], (edit code) => code.divide(r0, r0, 2)).result == 0x7fff_ffff
  expect run([0xffff_ffff], (edit code) => code.remainder(r0, r0, 10)).result == 5
  expect run([], (edit code) => code.move(r0, -2)).result == 0xffff_fffe
}

test "bit operations, and shifts by the low five bits" {
  expect run([12, 10], (edit code) => code.bit_and(r0, r0, r1)).result == 8
  expect run([12, 10], (edit code) => code.bit_or(r0, r0, r1)).result == 14
  expect run([12, 10], (edit code) => code.bit_xor(r0, r0, r1)).result == 6
  expect run([0x8000_0001], (edit code) => code.shift_left(r0, r0, 33)).result == 2
  expect run([0x8000_0000], (edit code) => code.shift_right(r0, r0, 63)).result == 1
  expect run([0x8000_0000], (edit code) => code.shift_right_signed(r0, r0, 62)).result
    == 0xffff_fffe
}

// Whether the branch is taken for 1 and 2, for 2 and 2, for 3 and 2, and for -1 and 2.
fn taken(condition: Condition) -> Text {
  var answers = ""
  for left in [u32(1), 2, 3, 0xffff_ffff] {
    report = run([1, left], (edit code) => {
      done = code.label()
      code.branch(r1, condition, 2, done)
      code.move(r0, 0)
      code.place(done)
    })

    answers.add_int(report.result)
  }

  answers
}

test taken {
  :equal           => "0100"
  :not_equal       => "1011"
  :less            => "1000"
  :at_most         => "1100"
  :greater         => "0011"
  :at_least        => "0111"
  :signed_less     => "1001"
  :signed_at_least => "0110"
}

test "the host and the program share registers and memory, from one run to the next" {
  var builder = Builder.new()
  f = unmarked(edit builder, "f", (edit code) => {
    code.load(t0, r0, -1)
    code.add(r15, r15, t0)
    code.store(r15, 60, 3)
  })

  var core = small_core(builder)
  core.memory()[4] = 20
  core.registers()[15] = 2
  _ = core.run(f, [5])
  _ = core.run(f)
  expect core.memory()[63] == 42 and core.registers()[15] == 42 and core.registers().size == 16
}

test "a run takes up to 16 arguments, and leaves the registers after them alone" {
  var builder = Builder.new()
  last = unmarked(edit builder, "last", (edit code) => code.move(r0, r15))
  var core = Core.new(builder.finish())
  numbers = List.filled_by(17, n => u32(n + 1))
  expect core.run(last, numbers[..16]).result == 16
  expect core.run(last, [7]).result == 16
  expect panics(() => {
    var own_core = copy core
    _ = own_core.run(last, numbers) catch _ { return }
  })
}

test "a call's own registers start at 0, and survive the calls that it makes" {
  var builder = Builder.new()
  inner = unmarked(edit builder, "inner", (edit code) => {
    code.add(r1, t0, t7)
    code.move(t0, 100)
    code.move(t7, 100)
  })

  outer = unmarked(edit builder, "outer", (edit code) => {
    code.add(t0, t0, 1)
    code.add(t7, t7, 2)
    code.call(inner)
    code.add(r0, t0, t7)
  })

  var core = small_core(builder)
  for _ in 0..2 {
    expect core.run(outer, [9, 9]).result == 3 and core.registers()[1] == 0
  }
}

test "each instruction has its price, and a return costs 2" {
  expect run([], (edit code) => code.move(r0, 1)).plain_cycles == 1 + 2
  expect run([], (edit code) => code.multiply(r0, r0, 1)).plain_cycles == 3 + 2
  expect run([], (edit code) => code.divide(r0, r0, 1)).plain_cycles == 20 + 2
}

test "a fault says what went wrong, and where" {
  expect run([], (edit code) => code.divide(r0, r0, r1)) fails Fault { reason: :divide_by_zero, .. }
  expect run([], (edit code) => code.remainder(r0, r0, 0)) fails Fault {
    reason: :divide_by_zero,
    ..,
  }

  expect run([], (edit code) => code.store(r0, 64)) fails Fault { reason: :bad_address(64), .. }

  var builder = Builder.new()
  _ = unmarked(edit builder, "first", (edit code) => code.move(r0, 1))
  peek = unmarked(edit builder, "peek", (edit code) => {
    code.move(r1, 7)
    code.load(r0, r0)
  })

  top = unmarked(edit builder, "top", (edit code) => code.call(peek))
  var core = small_core(builder)
  fault = fault_of(edit core, top, [64], profiled: false)
  expect "{fault}" == "address 64 is outside memory_size, at instruction 1 of peek"
  expect core.registers()[..2] == [64, 7]
  expect core.run(top, [63]).result == 0
}

test "a fault's text gives its reason, and its report the cycles before it" {
  var builder = Builder.new()
  f = unmarked(edit builder, "f", (edit code) => {
    code.move(r1, 0)
    code.divide(r0, r0, r1)
  })

  g = unmarked(edit builder, "g", (edit code) => code.input(r0, 3))
  h = builder.declare("h")
  builder.define(h, (edit code) => code.call(h))

  var core = Core.new(builder.finish())
  for (subroutine, text, plain_cycles) in [
    (f, "division by zero, at instruction 1 of f", 1),
    (g, "no device answers on channel 3, at instruction 0 of g", 0),
    (h, "calls are nested deeper than max_depth, at instruction 0 of h", 19_998),
  ] {
    fault = fault_of(edit core, subroutine, [], profiled: false)
    expect "{fault}" == text and fault.report.plain_cycles == plain_cycles
  }
}

test "endless recursion stops at max_depth" {
  var builder = Builder.new()
  f = builder.declare("f")
  builder.define(f, (edit code) => {
    code.add(r0, r0, 1)
    code.call(f)
  })

  var core = Core.new(builder.finish(), Options { memory_size: 0, max_depth: 5 })
  expect core.run(f) fails Fault { reason: :too_deep, report: Report { result: 5, .. }, .. }
}

test "an endless loop stops at max_cycles" {
  var builder = Builder.new()
  f = unmarked(edit builder, "f", (edit code) => {
    top = code.label()
    code.place(top)
    code.add(r0, r0, 1)
    code.jump(top)
  })

  var core = small_core(builder)
  expect core.run(f, max_cycles: 10) fails Fault { reason: :out_of_cycles, instruction: 0, .. }
  expect core.registers()[0] == 5
}

test "a program reads and writes its host's devices" {
  var builder = Builder.new(), device = Counter {}
  echo = unmarked(edit builder, "echo", (edit code) => {
    code.input(r1, r0)
    code.input(r1, 0)
    code.output(r1, r0)
  })

  var core = small_core(builder)
  expect core.run_with(edit device, echo).plain_cycles == 3 * 10 + 2 and device.written == [2]
  expect core.run_with(edit device, echo, [1]) fails Fault { reason: :no_device(1), .. }
}

test "there are no devices until the host attaches some" {
  expect run([], (edit code) => code.input(r0, 0)) fails Fault { reason: :no_device(0), .. }
  expect run([], (edit code) => code.output(r0, 0)) fails Fault { reason: :no_device(0), .. }
}
