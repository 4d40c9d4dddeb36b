import ../registers { r0, r1 }

// Builds a program whose only subroutine is named f.
fn build<E>(write: fn(edit Code) fails E) -> Program {
  var builder = Builder.new()
  builder.define(builder.declare("f"), write)
  builder.finish()
}

test "a label stands for an address in the whole program" {
  var builder = Builder.new()
  second = builder.declare("second")
  first = builder.declare("first")
  builder.define(first, (edit code) => code.call(second))
  builder.define(second, (edit code) => {
    top = code.label()
    end = code.label()
    code.place(top)
    code.branch(r0, :equal, r1, end)
    code.jump(top)
    code.place(end)
  })

  program = builder.finish()
  expect program.routines.map(routine => routine.entry) == [2, 0]
  expect program.code[2].target == 4 and program.code[3].target == 2
  expect program.code.size == 5 and program.code[4].opcode == :leave
}

test "a subroutine has to be defined exactly once" {
  var builder = Builder.new()
  f = builder.declare("f")
  expect builder.finish() fails :never_defined("f")
  builder.define(f, (edit code) => code.leave())
  expect builder.define(f, (edit code) => code.leave()) fails :defined_twice("f")
}

test "a label has to be placed exactly once" {
  expect build((edit code) => code.jump(code.label())) fails :label_never_placed("f")
  expect build((edit code) => {
    label = code.label()
    code.place(label)
    code.place(label)
  }) fails :label_placed_twice("f")
}

test "another subroutine's label is refused, and the builder can still be used" {
  var builder = Builder.new(), labels = List<Label>()
  f = builder.declare("f")
  g = builder.declare("g")
  builder.define(f, (edit code) => labels.push(code.label()))
  expect builder.define(g, (edit code) => {
    code.place(code.label())
    code.jump(labels[0])
  }) fails :foreign_label("g")

  expect builder.define(g, (edit code) => code.place(labels[0])) fails :foreign_label("g")
  builder.define(g, (edit code) => code.move(r0, 1))
  expect builder.finish().code.size == 3
}

test "a constant may be any signed or unsigned word" {
  expect build((edit code) => code.move(r0, -0x8000_0000)).code[0].constant == 0x8000_0000
  expect build((edit code) => code.move(r0, 0xffff_ffff)).code[0].constant == 0xffff_ffff
  expect build((edit code) => code.move(r0, u32(7))).code[0].constant == 7

  too_wide = each(-0x8000_0001, 0x1_0000_0000)
  expect build((edit code) => code.move(r0, too_wide)) fails :constant_too_wide("f", _)
  expect build((edit code) => code.load(r0, r1, too_wide)) fails :constant_too_wide("f", _)
}
