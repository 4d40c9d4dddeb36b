// A slow and plain processor, which runs every call. It calls none of the package's code.

import ../recall { Condition, FaultReason }
import ../registers { Register }
import ./programs { Operation, Routine, Step, Value, memory_size }

const word_count = 1 << 32

pub type Place = register(Int) | memory(Int)
pub data Stopped { reason: FaultReason, routine: Int, at: Int }

// Its device is like helpers.Counter.
pub data Model {
  max_depth: Int,
  registers: List<u32> = List.filled(16, u32(0)),
  memory: List<u32> = List.filled(memory_size, u32(0)),
  device_count: u32 = 0,
  device_log: List<u32> = [],
  max_cycles: Int = 0,
  cycles: Int = 0,
  locals: List<[u32; 8]> = [],  // For each call that's under way.
}

pub fn Model.run(edit self, program: [Routine], routine: Int, max_cycles: Int) -> Stopped? {
  @max_cycles = max_cycles
  @cycles = 0
  @locals = []
  @call(program, routine) catch stopped { return stopped }
  none
}

fn Model.call(edit self, program: [Routine], routine: Int) fails Stopped {
  @locals.push([0; 8])
  var at = 0
  loop {
    step = program[routine].steps.get(at) else :leave
    is_taken = @perform(step) catch reason { fail Stopped { reason, routine, at } }
    @cycles += price(step)
    if step is :leave { break }
    if step is :call(callee) { @call(program, callee) }
    at = if is_taken and step is :branch(_, _, _, target) { target } else { at + 1 }
  }

  _ = @locals.pop()
}

table price(step: Step) -> Int {
  :compute(:multiply, _, _, _)  => 3
  :compute(:divide, _, _, _) or :compute(:remainder, _, _, _) => 20
  :input(_, _) or :output(_, _) => 10
  :call(_) or :leave            => 2
  else                          => 1
}

// Returns whether it's a branch that's taken.
fn Model.perform(edit self, step: Step) -> Bool fails FaultReason {
  if @cycles + price(step) > @max_cycles { fail :out_of_cycles }
  match step {
    :move(to, value) => @set(to, @value_of(value))
    :compute(operation, to, from, value) => {
      left = @get(from)
      @set(to, compute(operation, left, @value_of(value)))
    }
    :load(to, base, offset) => {
      address = @address(base, offset)
      @set(to, @read(:memory(address)))
    }
    :store(from, base, offset) => {
      value = @get(from)
      @write(:memory(@address(base, offset)), value)
    }
    :input(to, channel) => {
      @select_device(channel)
      @device_count += 1
      @set(to, @device_count)
    }
    :output(from, channel) => {
      @select_device(channel)
      @device_log.push(@get(from))
    }
    :branch(from, condition, value, _) => {
      left = @get(from)
      return holds(condition, left, @value_of(value))
    }
    :call(_) => if @locals.size == @max_depth { fail :too_deep }
    :leave => {}
  }

  false
}

fn word(number: i128) -> u32 { u32((number % word_count + word_count) % word_count) }

fn signed(value: Int) -> Int {
  if value < word_count / 2 { value } else { value - word_count }
}

fn compute(operation: Operation, left: Int, right: Int) -> u32 fails FaultReason {
  if right == 0 and operation is :divide | :remainder { fail :divide_by_zero }
  scale = Int(2).pow(right % 32)
  word(match operation {
    :add => left + right
    :subtract => left - right
    :multiply => i128(left) * right
    :divide => left / right
    :remainder => left % right
    :bit_and => left & right
    :bit_or => left | right
    :bit_xor => left ^ right
    :shift_left => left * scale
    :shift_right => left / scale
    :shift_right_signed => signed(left).floor_div(scale)
  })
}

fn holds(condition: Condition, left: Int, right: Int) -> Bool {
  match condition {
    :equal => left == right
    :not_equal => left != right
    :less => left < right
    :at_most => left <= right
    :greater => left > right
    :at_least => left >= right
    :signed_less => signed(left) < signed(right)
    :signed_at_least => signed(left) >= signed(right)
  }
}

fn Model.select_device(edit self, channel: Value) fails FaultReason {
  number = @value_of(channel)
  if number != 0 { fail :no_device(number) }
}

fn Model.address(edit self, base: Value, offset: Int) -> u32 fails FaultReason {
  address = word(Int(@value_of(base)) + offset)
  if address >= memory_size { fail :bad_address(address) }
  address
}

fn Model.value_of(edit self, value: Value) -> u32 {
  match value {
    :register(register) => @get(register)
    :constant(number) => word(number)
  }
}

fn Model.get(edit self, register: Register) -> u32 {
  number = Int(register)
  if number < 16 { @read(:register(number)) } else { @locals[@locals.size - 1][number - 16] }
}

fn Model.set(edit self, register: Register, value: u32) {
  number = Int(register)
  if number < 16 {
    @write(:register(number), value)
  } else {
    @locals[@locals.size - 1][number - 16] = value
  }
}

fn Model.read(edit self, place: Place) -> u32 {
  match place {
    :register(number) => @registers[number]
    :memory(address) => @memory[address]
  }
}

fn Model.write(edit self, place: Place, value: u32) {
  match place {
    :register(number) => @registers[number] = value
    :memory(address) => @memory[address] = value
  }
}
