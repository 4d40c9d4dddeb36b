// The inside of a Core, which runs a program.

import ../devices { Devices }
import ./instruction { local_count, shared_count }
import ./program { Program, Subroutine }
import ./report { Fault, FaultReason, Report }
import ./state { Locals, MemorySize, State }

pub type Depth = Size where it >= 1
pub type Cycles = Int where it >= 0

pub data Options {
  memory_size: MemorySize = 1 << 16,  // In words.
  max_depth: Depth = 10_000,  // How many calls may be under way, counting the one that `run` makes.
}

pub type Machine { program: Program, max_depth: Depth, state: State, frames: List<Frame> = [] }

// A call that's under way.
type Frame { routine: u32, return_to: Int, caller_locals: Locals }

pub fn Machine.new(take program: Program, options: Options) -> Machine {
  Machine { program, max_depth: options.max_depth, state: State.new(options.memory_size) }
}

pub fn Machine.registers(self) -> edit [u32] { @state.registers[..shared_count] }

pub fn Machine.memory(self) -> edit [u32] { @state.memory[..] }

pub fn Machine.run(edit self, subroutine: Subroutine, max_cycles: Cycles) -> Report fails Fault {
  @frames.clear()
  stop = @execute(subroutine.number, max_cycles)
  report = Report { result: @state.registers[0], plain_cycles: max_cycles - stop.cycles_left }
  reason = stop.fault else return report

  frame = @frames.last() else panic("only a running call can fault")
  routine = @program.routines[frame.routine]
  fail Fault { reason, subroutine: routine.name, instruction: stop.at - routine.entry, report }
}

type Stop { fault: FaultReason?, at: Int, cycles_left: Int }

fn Machine.execute(edit self, routine: u32, max_cycles: Cycles) -> Stop {
  var cycles_left: Int = max_cycles
  var at = @enter(routine, return_to: 0)
  loop {
    instruction = @program.code[at]
    cost = Int(instruction.opcode.cycles)
    if cost > cycles_left { return Stop { fault: :out_of_cycles, at, cycles_left } }

    left = @state.registers[instruction.left]
    right = @state.registers[instruction.right] +% instruction.constant
    to = instruction.to
    var next = at + 1
    match instruction.opcode {
      :add => @state.registers[to] = left +% right
      :subtract => @state.registers[to] = left -% right
      :multiply => @state.registers[to] = left *% right
      :divide | :remainder if right == 0 => return Stop { fault: :divide_by_zero, at, cycles_left }
      :divide => @state.registers[to] = left / right
      :remainder => @state.registers[to] = left % right
      :bit_and => @state.registers[to] = left & right
      :bit_or => @state.registers[to] = left | right
      :bit_xor => @state.registers[to] = left ^ right
      :shift_left => @state.registers[to] = left <<% (right & 31)
      :shift_right => @state.registers[to] = left >> (right & 31)
      :shift_right_signed => @state.registers[to] = u32.wrap(i32.wrap(left) >> (right & 31))
      :load | :store if right >= @state.memory.size => {
        return Stop { fault: :bad_address(right), at, cycles_left }
      }
      :load => @state.registers[to] = @state.memory[right]
      :store => @state.memory[right] = left
      :input => {
        value = Devices.input(right) else return Stop { fault: :no_device(right), at, cycles_left }
        @state.registers[to] = value
      }
      :output => if not Devices.output(right, left) {
        return Stop { fault: :no_device(right), at, cycles_left }
      }
      :branch_equal => if left == right { next = instruction.target }
      :branch_not_equal => if left != right { next = instruction.target }
      :branch_less => if left < right { next = instruction.target }
      :branch_at_most => if left <= right { next = instruction.target }
      :branch_greater => if left > right { next = instruction.target }
      :branch_at_least => if left >= right { next = instruction.target }
      :branch_signed_less => if i32.wrap(left) < i32.wrap(right) { next = instruction.target }
      :branch_signed_at_least => if i32.wrap(left) >= i32.wrap(right) { next = instruction.target }
      :call => {
        if @frames.size >= @max_depth { return Stop { fault: :too_deep, at, cycles_left } }
        next = @enter(instruction.target, return_to: next)
      }
      :leave => {
        next = @leave()
        if @frames.is_empty() {
          return Stop { fault: none, at, cycles_left: cycles_left - cost }
        }
      }
    }

    cycles_left -= cost
    at = next
  }
}

// Starts a call, and returns the address of its first instruction.
fn Machine.enter(edit self, routine: u32, return_to: Int) -> Int {
  @frames.push(Frame { routine, return_to, caller_locals: @state.swap_locals([0; local_count]) })
  @program.routines[routine].entry
}

// Ends the running call, and returns the address where its caller goes on.
fn Machine.leave(edit self) -> Int {
  frame = @frames.pop() else panic("only a running call can return")
  _ = @state.swap_locals(frame.caller_locals)
  frame.return_to
}
