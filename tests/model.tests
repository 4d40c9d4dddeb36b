// A slow and plain processor, which runs every call. It calls none of the package's code.
//
// It also says what the core should have counted and profiled. For that it tells each call under
// way of every access and every cycle, and keeps the past calls in a flat list, which it thins out
// by the rules in README.md and NOTES.md.

import ../recall { Condition, Counts, Difference, FaultReason, Figures }
import ../registers { Register }
import ./programs { Operation, Routine, Step, Value, memory_size }

const word_count = 1 << 32

pub type Place = register(Int) | memory(Int)
pub data Stopped { reason: FaultReason, routine: Int, at: Int }

// What became of the past calls, one time that the tree was full.
pub data Eviction {
  kept: Int,
  dropped: Int,
  has_passed_over: Bool,  // Whether it kept a call that was older than one that didn't fit.
  was_too_little: Bool,   // Whether the ones that it kept then had to go too.
}

// One call, as the model saw it.
pub data Call {
  routine: Int,
  reads: List<(Place, u32)> = [],
  writes: List<Place> = [],
  has_touched_device: Bool = false,
  cycles: Int = 0,
}

fn Call.has_touched(self, place: Place) -> Bool {
  @writes.has(place) or @reads.any(input => input.0 == place)
}

fn Call.place_count(self) -> Int {
  @writes.size + @reads.count(input => not @writes.has(input.0))
}

// What it would take up in a tree by itself.
fn Call.entry_count(self) -> Int { 1 + @reads.size + @writes.size }

fn Call.shared_reads(self, other: Call) -> Int {
  if @routine != other.routine { return 0 }
  var count = 0
  while count < @reads.size and other.reads.get(count) == @reads[count] { count += 1 }
  count
}

// Its device is like helpers.Counter.
pub data Model {
  max_depth: Int,
  recording_size: Int,
  tree_size: Int,
  registers: List<u32> = List.filled(16, u32(0)),
  memory: List<u32> = List.filled(memory_size, u32(0)),
  protected: List<Int> = [],  // Each address that mustn't be stored to.
  device_count: u32 = 0,
  device_log: List<u32> = [],
  max_cycles: Int = 0,
  cycles: Int = 0,
  locals: List<[u32; 8]> = [],  // For each call that's under way.
  under_way: List<Call> = [],
  past: List<Call> = [],  // The most recently used is first.
  entries_used: Int = 0,
  counts: List<Counts> = [],
  figures: List<Figures> = [],
  running: List<Int> = [],  // The routine of each call that's under way, marked or not.
  evictions: List<Eviction> = [],
}

pub fn Model.run(edit self, program: [Routine], routine: Int, max_cycles: Int) -> Stopped? {
  @max_cycles = max_cycles
  @cycles = 0
  @locals = []
  @under_way = []
  @running = []
  @counts = List.filled(program.size, Counts {})
  @figures = program.map(each_one => Figures { is_marked: each_one.is_marked })
  var ending: Stopped? = none
  @call(program, routine) catch stopped { ending = stopped }
  for position, call in @past {
    shared = @past[..position].map(other => call.shared_reads(other)).max() else 0
    @figures[call.routine].entries += call.entry_count() - shared
  }

  for number, counts in @counts {
    @figures[number].net_cycles_saved = counts.skipped_cycles - counts.overhead_cycles
  }

  ending
}

// Drops the past calls of a routine that's no longer marked.
pub fn Model.forget(edit self, routine: Int) {
  before = replace(edit @past, [])
  @entries_used = 0
  for call in before {
    if call.routine == routine { continue }
    @entries_used += @entries_needed(call)
    @past.push(call)
  }
}

fn Model.call(edit self, program: [Routine], routine: Int) fails Stopped {
  @figures[routine].calls += 1
  if not program[routine].is_marked { return @run_steps(program, routine) }

  var compared = 0, repeated: Int? = none
  for position, past in @past {
    if past.routine != routine { continue }
    difference = past.reads.find_where(((place, value)) => @peek(place) != value)
    compared = max(compared, if difference is some(at) { at + 1 } else { past.reads.size })
    if difference is none { repeated = position }
  }

  // A repeated call is held to have met a limit or a protected word, until it returns.
  if repeated is not none {
    @figures[routine].limited += 1
  } else if @past.any(past => past.routine == routine) {
    @note_difference(routine)
  } else {
    @figures[routine].nothing_stored += 1
  }

  @counts[routine].calls += 1
  @counts[routine].overhead_cycles += 1 + compared
  before = copy self
  @under_way.push(Call { routine })
  @run_steps(program, routine)
  var call = @under_way.pop() else panic("it was pushed above")
  call.cycles = @cycles - before.cycles

  if repeated is some(position) {
    // The core never sees the calls inside one that it skips.
    @counts = before.counts
    @figures = before.figures
    @past = before.past
    @entries_used = before.entries_used
    @evictions = before.evictions

    used = @past.remove(position)
    @past.insert(0, used)
    @figures[routine].limited -= 1
    @figures[routine].reused += 1
    @counts[routine].reused += 1
    @counts[routine].skipped_cycles += call.cycles
    @counts[routine].overhead_cycles += call.writes.size
  } else if call.has_touched_device {
    @counts[routine].touched_device += 1
  } else if call.place_count() > @recording_size or call.entry_count() > @tree_size {
    @counts[routine].overflowed += 1
  } else {
    @counts[routine].recorded += 1
    if not @has_room_for(call) { @evict_for(call) }
    @entries_used += @entries_needed(call)
    @past.insert(0, call)
  }
}

fn Model.note_difference(edit self, routine: Int) {
  var longest = -1, found = Place.register(0)
  for past in @past {
    if past.routine != routine { continue }
    agreed =
      past.reads.find_where(((place, value)) => @peek(place) != value) else panic("it differs")
    if agreed > longest {
      longest = agreed
      found = past.reads[agreed].0
    }
  }

  blamed: recall.Place = match found {
    :register(number) => :register(Register.all[number])
    :memory(address) => :memory(u32(address))
  }

  edit figures = @figures[routine]
  figures.differed += 1
  if figures.places.find_where(known => known.place == blamed) is some(at) {
    figures.places[at].count += 1
  } else {
    figures.places.push(Difference { place: blamed, count: 1 })
  }

  figures.places.sort_by(known => match known.place {
    :register(register) => (-known.count, 0, Int(register))
    :memory(address) => (-known.count, 1, Int(address))
  })
}

fn Model.entries_needed(self, call: Call) -> Int {
  call.entry_count() - (@past.map(past => call.shared_reads(past)).max() else 0)
}

fn Model.has_room_for(self, call: Call) -> Bool {
  @entries_used + @entries_needed(call) <= @tree_size
}

fn Model.evict_for(edit self, new_call: Call) {
  before = replace(edit @past, [])
  @entries_used = 0
  for call in before {
    if @past.sum(kept => kept.entry_count()) + call.entry_count() <= @tree_size / 2 {
      @entries_used += @entries_needed(call)
      @past.push(call)
    }
  }

  was_too_little = not @has_room_for(new_call)
  @evictions.push(Eviction {
    kept: @past.size,
    dropped: before.size - @past.size,
    has_passed_over: @past != before[..@past.size],
    was_too_little,
  })

  if was_too_little {
    @past = []
    @entries_used = 0
  }

  for call in before {
    if not @past.has(call) { @figures[call.routine].evicted += 1 }
  }
}

fn Model.run_steps(edit self, program: [Routine], routine: Int) fails Stopped {
  @locals.push([0; 8])
  @running.push(routine)
  var at = 0
  loop {
    step = program[routine].steps.get(at) else :leave
    is_taken = @perform(step) catch reason { fail Stopped { reason, routine, at } }
    @cycles += price(step)
    @figures[routine].own_cycles += price(step)
    for number, edit figures in @figures {
      if @running.has(number) { figures.inclusive_cycles += price(step) }
    }

    if step is :leave { break }
    if step is :call(callee) { @call(program, callee) }
    at = if is_taken and step is :branch(_, _, _, target) { target } else { at + 1 }
  }

  _ = @locals.pop()
  _ = @running.pop()
}

pub table price(step: Step) -> Int {
  :compute(:multiply, _, _, _)  => 3
  :compute(:divide, _, _, _) or :compute(:remainder, _, _, _) => 20
  :input(_, _) or :output(_, _) => 10
  :call(_) or :leave            => 2
  else                          => 1
}

// Returns whether it's a branch that's taken.
fn Model.perform(edit self, step: Step) -> Bool fails FaultReason {
  if @cycles + price(step) > @max_cycles { fail :out_of_cycles }
  match step {
    :move(to, value) => @set(to, @value_of(value))
    :compute(operation, to, from, value) => {
      left = @get(from)
      @set(to, compute(operation, left, @value_of(value)))
    }
    :load(to, base, offset) => {
      address = @address(base, offset)
      @set(to, @read(:memory(address)))
    }
    :store(from, base, offset) => {
      value = @get(from)
      address = @address(base, offset)
      if @protected.has(address) { fail :protected_address(address) }
      @write(:memory(address), value)
    }
    :input(to, channel) => {
      @select_device(channel)
      @device_count += 1
      @set(to, @device_count)
    }
    :output(from, channel) => {
      @select_device(channel)
      @device_log.push(@get(from))
    }
    :branch(from, condition, value, _) => {
      left = @get(from)
      return holds(condition, left, @value_of(value))
    }
    :call(_) => if @locals.size == @max_depth { fail :too_deep }
    :leave => {}
  }

  false
}

fn word(number: i128) -> u32 { u32((number % word_count + word_count) % word_count) }

fn signed(value: Int) -> Int {
  if value < word_count / 2 { value } else { value - word_count }
}

fn compute(operation: Operation, left: Int, right: Int) -> u32 fails FaultReason {
  if right == 0 and operation is :divide | :remainder { fail :divide_by_zero }
  scale = Int(2).pow(right % 32)
  word(match operation {
    :add => left + right
    :subtract => left - right
    :multiply => i128(left) * right
    :divide => left / right
    :remainder => left % right
    :bit_and => left & right
    :bit_or => left | right
    :bit_xor => left ^ right
    :shift_left => left * scale
    :shift_right => left / scale
    :shift_right_signed => signed(left).floor_div(scale)
  })
}

fn holds(condition: Condition, left: Int, right: Int) -> Bool {
  match condition {
    :equal => left == right
    :not_equal => left != right
    :less => left < right
    :at_most => left <= right
    :greater => left > right
    :at_least => left >= right
    :signed_less => signed(left) < signed(right)
    :signed_at_least => signed(left) >= signed(right)
  }
}

fn Model.select_device(edit self, channel: Value) fails FaultReason {
  number = @value_of(channel)
  if number != 0 { fail :no_device(number) }
  for edit call in @under_way { call.has_touched_device = true }
}

fn Model.address(edit self, base: Value, offset: Int) -> u32 fails FaultReason {
  address = word(Int(@value_of(base)) + offset)
  if address >= memory_size { fail :bad_address(address) }
  address
}

fn Model.value_of(edit self, value: Value) -> u32 {
  match value {
    :register(register) => @get(register)
    :constant(number) => word(number)
  }
}

fn Model.get(edit self, register: Register) -> u32 {
  number = Int(register)
  if number < 16 { @read(:register(number)) } else { @locals[@locals.size - 1][number - 16] }
}

fn Model.set(edit self, register: Register, value: u32) {
  number = Int(register)
  if number < 16 {
    @write(:register(number), value)
  } else {
    @locals[@locals.size - 1][number - 16] = value
  }
}

fn Model.read(edit self, place: Place) -> u32 {
  value = @peek(place)
  for edit call in @under_way {
    if not call.has_touched(place) { call.reads.push((place, value)) }
  }

  value
}

fn Model.peek(self, place: Place) -> u32 {
  match place {
    :register(number) => @registers[number]
    :memory(address) => @memory[address]
  }
}

fn Model.write(edit self, place: Place, value: u32) {
  for edit call in @under_way { call.writes.push_unique(place) }
  match place {
    :register(number) => @registers[number] = value
    :memory(address) => @memory[address] = value
  }
}
