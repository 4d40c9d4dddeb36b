// Programs, and the calls that build them.

import ../registers { Operand, Register, Source }
import ./instruction { Instruction, Opcode, slot_of, zero_slot }

// Names a subroutine. Use it only with the Builder that declared it, and that builder's Program.
// Any other refuses it, unless that has a subroutine of the same name in the same place.
// Inside the package, its number is called `routine`.
pub type Subroutine { internal readonly number: u32, name: Text }

// Whether it's one of the subroutines that were declared with these names, in this order.
internal fn Subroutine.is_among(self, names: [Text]) -> Bool { names.get(@number) == @name }

// Names a place in one subroutine's code.
pub type Label { owner: Subroutine, number: u32 }

// How a branch compares two words. They're unsigned unless the name says otherwise.
pub type Condition =
  | equal
  | not_equal
  | less
  | at_most
  | greater
  | at_least
  | signed_less
  | signed_at_least

// Each case has the name of the subroutine that's at fault.
pub type BuildError =
  | never_defined(Text)
  | defined_twice(Text)
  | label_never_placed(Text)
  | label_placed_twice(Text)
  | foreign_label(Text)
  | foreign_subroutine(Text)
  | constant_too_wide(Text, Int)
  | copied_labels(Text)

BuildError is Shown {
  fn text(self) -> Text {
    match self {
      :never_defined(name) => "{name} is declared but never defined"
      :defined_twice(name) => "{name} is defined twice"
      :label_never_placed(name) => "{name} branches to a label that it never places"
      :label_placed_twice(name) => "{name} places a label twice"
      :foreign_label(name) => "{name} uses another subroutine's label"
      :foreign_subroutine(name) => "{name} was declared by another builder"
      :constant_too_wide(name, constant) => "{name} uses {constant}, which doesn't fit in 32 bits"
      :copied_labels(name) => "{name} has labels in code copied from another subroutine"
    }
  }
}

// Code is kept apart from memory and can't change, so it's never one of a call's inputs.
pub type Program {
  internal readonly code: List<Instruction>,
  internal readonly routines: List<Routine>,
  internal readonly names: Frozen<List<Text>>,  // Of the routines. Every Report shares them.
}
  claim every instruction in @code { instruction.is_decoded() }
  claim @names.size == @routines.size

internal data Routine { starts_marked: Bool, entry: u32 }

pub type Builder { code: List<Instruction>, declarations: List<Declaration>, names: List<Text> }
  claim @names.size == @declarations.size

type Declaration { is_marked: Bool, entry: u32? }

pub fn Builder.new() -> Builder { Builder { code: [], declarations: [], names: [] } }

// Declares a subroutine, so that code can call it before it's defined. Only calls of a marked
// subroutine are recorded and reused. Each core starts with these marks, and may change its own.
pub fn Builder.declare(edit self, name: Str, marked: Bool = false) -> Subroutine {
  @declarations.push(Declaration { is_marked: marked, entry: none })
  @names.push(name)
  Subroutine { number: u32(@declarations.size - 1), name }
}

// Gives a subroutine the code that `write` adds, followed by a return. If it fails, the builder is
// left as it was.
pub fn Builder.define<E>(edit self, subroutine: Subroutine, write: fn(edit Code) fails E)
    fails E | BuildError {
  spec entry = old @code.size
  claim if succeeds {
    @declarations[subroutine.number].entry == u32(entry)
      and @code[..entry] == old @code
      and is_self_contained(@code[entry..], entry)
  }

  claim if fails { self == old self }

  @check_own(subroutine)
  if @declarations[subroutine.number].entry is not none {
    fail BuildError.defined_twice(subroutine.name)
  }

  var code = Code { owner: subroutine }
  write(edit code)
  code.leave()
  code.link_at(@code.size) catch mistake { fail blame(mistake, subroutine.name) }
  for callee in code.callees { @check_own(callee) }

  // A copy goes on making labels in its first owner's name, so they can't be told from that one's.
  if code.owner != subroutine and not code.label_positions.is_empty() {
    fail BuildError.copied_labels(subroutine.name)
  }

  @declarations[subroutine.number].entry = u32(@code.size)
  @code.extend(code.instructions)
}

fn Builder.check_own(self, subroutine: Subroutine) fails BuildError {
  if not subroutine.is_among(@names) { fail :foreign_subroutine(subroutine.name) }
}

// Whether a subroutine's code, at this address, can neither branch nor run on into another's.
spec fn is_self_contained(code: [Instruction], entry: Int) -> Bool {
  code.last() is some(last) and last.opcode == :leave and every instruction in code {
    if instruction.opcode.is_branch { entry <= instruction.target < entry + code.size }
  }
}

pub fn Builder.finish(self) -> Program fails BuildError {
  var routines = List<Routine>()
  for routine, declaration in @declarations {
    entry = declaration.entry else fail :never_defined(@names[routine])
    routines.push(Routine { starts_marked: declaration.is_marked, entry })
  }

  code = @code.map(instruction => instruction.decoded())
  Program { code, routines, names: Frozen.of(@names) }
}

// The body of one subroutine. Each method adds one instruction, apart from `label` and `place`.
// Arithmetic is on unsigned words, and wraps. No method fails: `define` reports the first mistake.
//
// It may be copied into another subroutine, so only `define` knows its name and its address. Such a
// copy can't have any labels, whether they're made before it's copied or after.
pub type Code {
  owner: Subroutine,                     // The one that it was begun for.
  instructions: List<Instruction> = [],  // A branch has a label's number as its target, for now.
  label_positions: List<Size?> = [],
  callees: List<Subroutine> = [],
  mistake: Mistake? = none,
}
  claim every position in @label_positions {
    if position is some(at) { at <= @instructions.size }
  }

type Mistake = label_never_placed | label_placed_twice | foreign_label | constant_too_wide(Int)

fn blame(mistake: Mistake, name: Str) -> BuildError {
  match mistake {
    :label_never_placed => :label_never_placed(name)
    :label_placed_twice => :label_placed_twice(name)
    :foreign_label => :foreign_label(name)
    :constant_too_wide(constant) => :constant_too_wide(name, constant)
  }
}

pub fn Code.move(edit self, to: Register, value: any Operand) {
  @emit(Instruction { opcode: :add, to: slot_of(to) }, value.source())
}

pub fn Code.add(edit self, to: Register, left: Register, right: any Operand) {
  @compute(:add, to, left, right.source())
}

pub fn Code.subtract(edit self, to: Register, left: Register, right: any Operand) {
  @compute(:subtract, to, left, right.source())
}

pub fn Code.multiply(edit self, to: Register, left: Register, right: any Operand) {
  @compute(:multiply, to, left, right.source())
}

// Dividing by 0 is a fault, here and in `remainder`.
pub fn Code.divide(edit self, to: Register, left: Register, right: any Operand) {
  @compute(:divide, to, left, right.source())
}

pub fn Code.remainder(edit self, to: Register, left: Register, right: any Operand) {
  @compute(:remainder, to, left, right.source())
}

pub fn Code.bit_and(edit self, to: Register, left: Register, right: any Operand) {
  @compute(:bit_and, to, left, right.source())
}

pub fn Code.bit_or(edit self, to: Register, left: Register, right: any Operand) {
  @compute(:bit_or, to, left, right.source())
}

pub fn Code.bit_xor(edit self, to: Register, left: Register, right: any Operand) {
  @compute(:bit_xor, to, left, right.source())
}

// The three shifts use only the low five bits of `right`.
pub fn Code.shift_left(edit self, to: Register, left: Register, right: any Operand) {
  @compute(:shift_left, to, left, right.source())
}

pub fn Code.shift_right(edit self, to: Register, left: Register, right: any Operand) {
  @compute(:shift_right, to, left, right.source())
}

pub fn Code.shift_right_signed(edit self, to: Register, left: Register, right: any Operand) {
  @compute(:shift_right_signed, to, left, right.source())
}

// Reads the word at `address + offset`. Addresses count words, and the sum wraps.
pub fn Code.load(edit self, to: Register, address: any Operand, offset: Int = 0) {
  @emit(Instruction { opcode: :load, to: slot_of(to) }, address.source(), offset)
}

// Writes `from` to the word at `address + offset`.
pub fn Code.store(edit self, from: Register, address: any Operand, offset: Int = 0) {
  @emit(Instruction { opcode: :store, left: slot_of(from) }, address.source(), offset)
}

// Reads a word from a device.
pub fn Code.input(edit self, to: Register, channel: any Operand) {
  @emit(Instruction { opcode: :input, to: slot_of(to) }, channel.source())
}

// Writes `from` to a device.
pub fn Code.output(edit self, from: Register, channel: any Operand) {
  @emit(Instruction { opcode: :output, left: slot_of(from) }, channel.source())
}

// Makes a label, which branches can use before or after it's placed.
pub fn Code.label(edit self) -> Label {
  @label_positions.push(none)
  Label { owner: @owner, number: u32(@label_positions.size - 1) }
}

// Makes a label stand for the next instruction.
pub fn Code.place(edit self, label: Label) {
  if not @owns(label) {
    @refuse(:foreign_label)
  } else if @label_positions[label.number] is not none {
    @refuse(:label_placed_twice)
  } else {
    @label_positions[label.number] = @instructions.size
  }
}

// Goes to a label if a comparison holds, as in `branch(r0, :less, 2, done)`.
pub fn Code.branch(edit self, left: Register, condition: Condition, right: any Operand, to: Label) {
  @emit_branch(
    Instruction { opcode: opcode_for(condition), left: slot_of(left) },
    right.source(),
    to,
  )
}

pub fn Code.jump(edit self, to: Label) {
  @emit_branch(Instruction { opcode: :branch_equal }, :constant(0), to)
}

pub fn Code.call(edit self, subroutine: Subroutine) {
  @instructions.push(Instruction { opcode: :call, target: subroutine.number })
  @callees.push(subroutine)
}

// Returns from the subroutine early.
pub fn Code.leave(edit self) { @instructions.push(Instruction { opcode: :leave }) }

table opcode_for(condition: Condition) -> Opcode {
  :equal           => :branch_equal
  :not_equal       => :branch_not_equal
  :less            => :branch_less
  :at_most         => :branch_at_most
  :greater         => :branch_greater
  :at_least        => :branch_at_least
  :signed_less     => :branch_signed_less
  :signed_at_least => :branch_signed_at_least
}

fn Code.compute(edit self, opcode: Opcode, to: Register, left: Register, right: Source) {
  @emit(Instruction { opcode, to: slot_of(to), left: slot_of(left) }, right)
}

fn Code.emit_branch(edit self, instruction: Instruction, right: Source, to: Label) {
  if not @owns(to) { @refuse(:foreign_label) }
  @emit(Instruction { ..instruction, target: to.number }, right)
}

// Gives an instruction its right operand, and adds it.
fn Code.emit(edit self, instruction: Instruction, source: Source, offset: Int = 0) {
  (right, constant) = match source {
    :register(register) => (slot_of(register), @word(offset))
    :constant(number) => (u8(zero_slot), @word(number) +% @word(offset))
  }

  @instructions.push(Instruction { ..instruction, right, constant })
}

// A negative number stands for its two's complement.
fn Code.word(edit self, number: Int) -> u32 {
  if not i32.min_value() <= number <= u32.max_value() { @refuse(:constant_too_wide(number)) }
  u32.wrap(number)
}

fn Code.owns(self, label: Label) -> Bool {
  label.owner == @owner and label.number < @label_positions.size
}

fn Code.refuse(edit self, mistake: Mistake) {
  if @mistake is none { @mistake = mistake }
}

// Points each branch at its label, for code that starts at this address.
fn Code.link_at(edit self, entry: Size) fails Mistake {
  if @mistake is some(mistake) { fail mistake }
  for edit instruction in @instructions {
    if not instruction.opcode.is_branch { continue }
    position = @label_positions[instruction.target] else fail :label_never_placed
    instruction.target = u32(entry + position)
  }
}
