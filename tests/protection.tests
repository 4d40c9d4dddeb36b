// Protecting a range of memory from stores.

import ../recall { AddressRange, Builder, Code, Core, Counts, Fault, Figures, Options }
import ../registers { r0, r1, t0, t1 }
import ./helpers { Counter, add_square, fault_of, figures_of, marked, panics, unmarked }

fn store_r1_at_r0(edit code: Code) { code.store(r1, r0) }

// The table is the 4 words from address 100.
fn core_with_table(builder: Builder) -> Core {
  var core = Core.new(builder.finish())
  core.set_protected(100, 4)
  core
}

test "a core has no range at first, and a new range replaces the old one on that core alone" {
  program = Builder.new().finish()
  var core = Core.new(program)
  other = Core.new(program)
  expect core.protected().size == 0

  core.set_protected(100, 4)
  core.set_protected(200, 1)
  expect core.protected() == AddressRange { first: 200, size: 1 } and other.protected().size == 0
}

test "a range may reach either end of memory" {
  (first, size) = each((0, 65_536), (65_535, 1), (0, 0), (65_536, 0))
  var core = Core.new(Builder.new().finish())
  core.set_protected(first, size)
  expect core.protected() == AddressRange { first, size }
}

test "a range that doesn't lie within memory is refused" {
  (first, size) = each(
    (65_535, 2),
    (0, 65_537),
    (65_536, 1),
    (65_537, 0),
    (-1, 2),
    (100, -1),
    ((1 << 32) - 1, 2),
    (Int.max_value(), Int.max_value()),
  )

  core = Core.new(Builder.new().finish())
  expect panics(() => {
    var own_core = copy core
    own_core.set_protected(first, size)
  })
}

test "a core with no memory accepts only a range of no words" {
  var core = Core.new(Builder.new().finish(), Options { memory_size: 0 })
  core.set_protected(0, 0)
  expect panics(() => {
    var own_core = copy core
    own_core.set_protected(0, 1)
  })
}

test "a store beside the table is as it was" {
  var builder = Builder.new()
  poke = unmarked(edit builder, "poke", store_r1_at_r0)
  var core = core_with_table(builder)
  address = u32(each(99, 104))
  expect core.run(poke, [address, 7]).plain_cycles == 3 and core.memory()[address] == 7
  expect core.run(poke, [65_536, 7]) fails Fault { reason: :bad_address(65_536), .. }
}

test "a store to the table fails, even of the value that's there" {
  var builder = Builder.new()
  poke = unmarked(edit builder, "poke", store_r1_at_r0)
  var core = core_with_table(builder)
  address = u32(each(100, 103))
  fault = fault_of(edit core, poke, [address, u32(each(7, 0))])
  expect fault.reason == :protected_address(address) and fault.report.plain_cycles == 0
  expect "{fault}" == "address {address} is protected, at instruction 0 of poke"
  expect core.memory()[address] == 0
}

test "a loop that goes too far stops at the table, unless it's out of cycles by then" {
  var builder = Builder.new()
  fill = unmarked(edit builder, "fill", (edit code) => {
    again = code.label()
    code.move(t1, 7)
    code.place(again)
    code.store(t1, t0, 98)
    code.add(t0, t0, 1)
    code.branch(t0, :less, 10, again)
  })

  var core = core_with_table(builder)
  max_cycles: Int? = each(none, 8, 7)
  fault = fault_of(edit core, fill, [], max_cycles)
  problem = if max_cycles == 7 {
    "the run needs more than max_cycles"
  } else {
    "address 100 is protected"
  }

  expect "{fault}" == "{problem}, at instruction 1 of fill" and fault.report.plain_cycles == 7
  expect core.memory()[98..108] == [7, 7, 0, 0, 0, 0, 0, 0, 0, 0]
}

test "a marked call that stores to the table is profiled up to there, and isn't recorded" {
  var builder = Builder.new()
  put = marked(edit builder, "put", store_r1_at_r0)
  outer = unmarked(edit builder, "outer", (edit code) => {
    code.move(r0, 101)
    code.move(r1, 5)
    code.call(put)
  })

  var core = core_with_table(builder)
  fault = fault_of(edit core, outer, [])
  expect "{fault}" == "address 101 is protected, at instruction 0 of put"
  expect fault.report.plain_cycles == 4 and core.registers()[1] == 5
  expect fault.report.counts(put) is Counts { calls: 1, recorded: 0, .. }
  expect figures_of(fault.report, put)
    is Figures { calls: 1, own_cycles: 0, entries: 0, nothing_stored: 1, .. }
  expect figures_of(fault.report, outer).own_cycles == 4
}

test "calls that only read the table are still reused, and the host can still change it" {
  var builder = Builder.new()
  lookup = marked(edit builder, "lookup", (edit code) => code.load(r0, r0, 100))
  var core = Core.new(builder.finish())
  core.memory()[102] = 9
  expect core.run(lookup, [2]).result == 9

  core.set_protected(100, 4)
  again = core.run(lookup, [2])
  expect again.result == 9 and again.total().reused == 1

  core.memory()[102] = 11
  changed = core.run(lookup, [2])
  expect changed.result == 11 and changed.total().reused == 0
}

test "only a core's own latest range stops its stores" {
  var builder = Builder.new()
  poke = unmarked(edit builder, "poke", store_r1_at_r0)
  var core = core_with_table(builder), other = Core.new(builder.finish())
  core.set_protected(200, 1)
  _ = core.run(poke, [100, 7])
  expect core.run(poke, [200, 7]) fails Fault { reason: :protected_address(200), .. }
  _ = other.run(poke, [200, 7])
  expect core.memory()[100] == 7 and core.memory()[200] == 0 and other.memory()[200] == 7

  core.set_protected(each(0, 200), 0)
  _ = core.run(poke, [200, 7])
  expect core.memory()[200] == 7
}

test "all of memory can be protected, and registers are still written" {
  var builder = Builder.new()
  poke = unmarked(edit builder, "poke", store_r1_at_r0)
  square = add_square(edit builder)
  var core = Core.new(builder.finish())
  core.set_protected(0, 65_536)
  address = u32(each(0, 65_535))
  expect fault_of(edit core, poke, [address, 7]).reason == :protected_address(address)
  expect core.run(square, [3]).result == 9 and core.run(square, [3]).total().reused == 1
}

test "an address that wraps into the table is protected" {
  var builder = Builder.new()
  far = unmarked(edit builder, "far", (edit code) => code.store(r1, r0, 101))
  var core = core_with_table(builder)
  expect core.run(far, [4_294_967_295]) fails Fault { reason: :protected_address(100), .. }
}

test "a call that was recorded before the table was protected runs up to its store" {
  var builder = Builder.new()
  put = marked(edit builder, "put", store_r1_at_r0)
  outer = marked(edit builder, "outer", (edit code) => {
    code.store(r1, 99)
    code.call(put)
    code.store(r1, 104)
  })

  // The store counts even if it leaves the word as it was.
  var core = Core.new(builder.finish())
  value = u32(each(7, 0))
  _ = core.run(outer, [101, value])
  core.memory().fill(0)
  core.set_protected(100, 4)
  fault = fault_of(edit core, outer, [101, value])
  expect "{fault}" == "address 101 is protected, at instruction 0 of put"
  expect fault.report.plain_cycles == 3 and core.memory()[99..105] == [value, 0, 0, 0, 0, 0]
  expect figures_of(fault.report, each(outer, put))
    is Figures { calls: 1, reused: 0, limited: 1, evicted: 0, .. }

  // It's still in the tree, and is reused with a range that lies between its stores.
  core.set_protected(102, 2)
  expect core.run(outer, [101, value]).counts(outer).reused == 1
  expect core.memory()[99..105] == [value, 0, value, 0, 0, value]
}

test "a store to the table fails after a device has been used, too" {
  var builder = Builder.new(), counter = Counter {}
  relay = marked(edit builder, "relay", (edit code) => {
    code.input(r1, 0)
    code.output(r1, 0)
    code.store(r1, 100)
  })

  var core = core_with_table(builder)
  expect core.run_with(edit counter, relay) fails Fault {
    reason: :protected_address(100),
    instruction: 2,
    ..,
  }

  expect counter.written == [1] and core.memory()[100] == 0
}
