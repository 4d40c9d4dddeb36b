// Random programs, in a form of the tests' own that both the model and the Builder can be given.

import random
import ../recall { Builder, Code, Condition, Label, Subroutine }
import ../registers { Operand, Register }

pub type Value = register(Register) | constant(Int)

pub type Operation =
  | add
  | subtract
  | multiply
  | divide
  | remainder
  | bit_and
  | bit_or
  | bit_xor
  | shift_left
  | shift_right
  | shift_right_signed

pub type Step =
  | move(Register, Value)
  | compute(Operation, Register, Register, Value)
  | load(Register, Value, Int)
  | store(Register, Value, Int)
  | input(Register, Value)
  | output(Register, Value)
  | branch(Register, Condition, Value, Int)  // To a step of the same routine, or to its end.
  | call(Int)
  | leave

pub data Routine { is_marked: Bool, steps: List<Step> }

// There are few places and few values, so that calls often repeat or nearly repeat each other.
pub const memory_size = 4

// The registers that one program uses. Each program has its own, so that every register gets used.
pub data Palette { shared: List<Register>, locals: List<Register> }

pub fn random_palette(edit rng: random.Rng) -> Palette {
  var shared = copy Register.all[..16], locals = copy Register.all[16..]
  rng.shuffle(edit shared)
  rng.shuffle(edit locals)
  Palette { shared: shared[..4], locals: locals[..2] }
}

pub fn random_program(edit rng: random.Rng, palette: Palette) -> List<Routine> {
  count = 1 + rng.below(5)
  var routines = List<Routine>()
  for number in 0..count {
    size = rng.below(9)
    var steps = List<Step>()
    for at in 0..size {
      // Most calls and branches go forward, so that most runs end.
      is_forward = rng.chance(0.9)
      callee = if is_forward { number + 1 + rng.below(2) } else { rng.below(count) }
      target = if is_forward { at + 1 + rng.below(size - at) } else { rng.below(size) }
      steps.push(
        if callee < count and rng.chance(0.3) {
          :call(callee)
        } else {
          random_step(edit rng, palette, target)
        }
      )
    }

    routines.push(Routine { is_marked: rng.chance(0.8), steps })
  }

  routines
}

fn random_step(edit rng: random.Rng, palette: Palette, target: Int) -> Step {
  first = random_register(edit rng, palette)
  second = random_register(edit rng, palette)
  value = random_value(edit rng, palette)
  address: Value = if rng.chance(0.7) { :constant(rng.below(memory_size)) } else { value }
  offset = if rng.chance(0.9) { 0 } else { rng.below(3) - 1 }
  channel: Value = if rng.chance(0.7) { :constant(0) } else { value }
  match rng.below(40) {
    0..=5 => :move(first, value)
    6..=14 => :compute(pick(edit rng, Operation.all), first, second, value)
    15..=23 => :load(first, address, offset)
    24..=29 => :store(first, address, offset)
    30..=36 => :branch(first, pick(edit rng, Condition.all), value, target)
    37 => :input(first, channel)
    38 => :output(first, channel)
    else => :leave
  }
}

fn random_register(edit rng: random.Rng, palette: Palette) -> Register {
  if rng.chance(0.7) { pick(edit rng, palette.shared) } else { pick(edit rng, palette.locals) }
}

fn random_value(edit rng: random.Rng, palette: Palette) -> Value {
  if rng.chance(0.5) { return :register(random_register(edit rng, palette)) }
  :constant(pick(edit rng, [0, 1, 1, 2, 3, 33, -1]))
}

pub fn pick<T: Copy>(edit rng: random.Rng, choices: [T]) -> T { choices[rng.below(choices.size)] }

// Adds the routines to a builder. Each is named by its number.
pub fn assemble(edit builder: Builder, routines: [Routine]) -> List<Subroutine> {
  var subroutines = List<Subroutine>()
  for number, routine in routines {
    subroutines.push(builder.declare("{number}", routine.is_marked))
  }

  for number, routine in routines {
    builder.define(subroutines[number], (edit code) => {
      labels = List.filled_by(routine.steps.size + 1, _ => code.label())
      for at, step in routine.steps {
        code.place(labels[at])
        match operand_of(step) {
          :register(register) => add_step(edit code, step, register, labels, subroutines)
          :constant(constant) => add_step(edit code, step, constant, labels, subroutines)
        }
      }

      code.place(labels[routine.steps.size])
    })
  }

  subroutines
}

fn operand_of(step: Step) -> Value {
  match step {
    :move(_, value) | :compute(_, _, _, value) | :branch(_, _, value, _) => value
    :load(_, value, _) | :store(_, value, _) | :input(_, value) | :output(_, value) => value
    :call(_) | :leave => :constant(0)
  }
}

fn add_step(
  edit code: Code,
  step: Step,
  operand: any Operand,
  labels: [Label],
  subroutines: [Subroutine],
) {
  match step {
    :move(to, _) => code.move(to, operand)
    :compute(:add, to, left, _) => code.add(to, left, operand)
    :compute(:subtract, to, left, _) => code.subtract(to, left, operand)
    :compute(:multiply, to, left, _) => code.multiply(to, left, operand)
    :compute(:divide, to, left, _) => code.divide(to, left, operand)
    :compute(:remainder, to, left, _) => code.remainder(to, left, operand)
    :compute(:bit_and, to, left, _) => code.bit_and(to, left, operand)
    :compute(:bit_or, to, left, _) => code.bit_or(to, left, operand)
    :compute(:bit_xor, to, left, _) => code.bit_xor(to, left, operand)
    :compute(:shift_left, to, left, _) => code.shift_left(to, left, operand)
    :compute(:shift_right, to, left, _) => code.shift_right(to, left, operand)
    :compute(:shift_right_signed, to, left, _) => code.shift_right_signed(to, left, operand)
    :load(to, _, offset) => code.load(to, operand, offset)
    :store(from, _, offset) => code.store(from, operand, offset)
    :input(to, _) => code.input(to, operand)
    :output(from, _) => code.output(from, operand)
    :branch(left, condition, _, target) => code.branch(left, condition, operand, labels[target])
    :call(callee) => code.call(subroutines[callee])
    :leave => code.leave()
  }
}
