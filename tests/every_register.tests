// Tries each register in each role, which random programs only do by chance.

import ../recall { Builder }
import ../registers { Register, r0, t0 }
import ./helpers { marked, small_core, unmarked }

test "each constant names its own register" {
  expect Register.all == [
    registers.r0,
    registers.r1,
    registers.r2,
    registers.r3,
    registers.r4,
    registers.r5,
    registers.r6,
    registers.r7,
    registers.r8,
    registers.r9,
    registers.r10,
    registers.r11,
    registers.r12,
    registers.r13,
    registers.r14,
    registers.r15,
    registers.t0,
    registers.t1,
    registers.t2,
    registers.t3,
    registers.t4,
    registers.t5,
    registers.t6,
    registers.t7,
  ]
}

test "a call is reused unless the shared register that it reads has changed" {
  read = each(0..16)
  changed = each(0..16)
  is_left = each(false, true)
  var builder = Builder.new()
  save = marked(edit builder, "save", (edit code) => {
    if is_left {
      code.store(Register.all[read], 0)
    } else {
      code.move(t0, Register.all[read])
      code.store(t0, 0)
    }
  })

  var core = small_core(builder)
  core.registers().fill(1)
  _ = core.run(save)
  core.registers()[changed] = 2
  expect core.run(save).total().reused == Int(changed != read)
  expect core.memory()[0] == if changed == read { 2 } else { 1 }
}

test "a skipped call writes its shared register, even one that it read first, and no other" {
  written = each(0..16)
  is_read_first = each(false, true)
  var builder = Builder.new()
  set = marked(edit builder, "set", (edit code) => {
    if is_read_first { code.move(t0, Register.all[written]) }
    code.move(Register.all[written], 9)
  })

  var core = small_core(builder)
  for pass in 0..2 {
    core.registers().fill(u32(pass))
    core.registers()[written] = 5
    expect core.run(set).total().reused == pass
    expect core.registers() == List.filled_by(16, n => u32(if n == written { 9 } else { pass }))
  }
}

test "each of a call's own registers starts at 0, and keeps its value across a call" {
  own = Register.all[each(16..24)]
  var builder = Builder.new()
  callee = builder.declare("callee", marked: each(false, true))
  builder.define(callee, (edit code) => {
    code.store(own, 0)
    code.move(own, 9)
  })

  caller = unmarked(edit builder, "caller", (edit code) => {
    code.move(own, 1)
    code.call(callee)
    code.move(r0, own)
  })

  var core = small_core(builder)
  for _ in 0..2 {
    core.memory()[0] = 5
    expect core.run(caller).result == 1 and core.memory()[0] == 0
  }
}
