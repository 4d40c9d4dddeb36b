// The state that these tests search with has just four registers in use, each 0, 1 or 2.
type Digit = u32 where it < 3

fn state_of(values: [u32]) -> State {
  var state = State.new(0)
  state.words[..values.size].copy_from(values)
  state
}

// The call of a made-up subroutine, in which the values read decide what's read next, and when it
// stops. Its output is a number that has those values as its digits.
fn call_on(state: State) -> PastCall {
  var call = PastCall {}, unread: List<u32> = [0, 1, 2, 3], next = 0, output: u32 = 1
  while next < unread.size {
    location = unread.remove(next)
    value = state.words[location]
    call.inputs.push(Access { location, value })
    output = output * 10 + value
    next = value
  }

  call.outputs.push(Access { location: 9, value: output })
  call
}

fn Tree.remember(edit self, values: [u32]) { _ = @store(0, call_on(state_of(values))) }

fn Tree.reuse(edit self, values: [u32]) {
  search = @search(0, state_of(values))
  if search.is_match and search.last is some(id) { @note_reuse(id) }
}

fn Tree.knows(self, values: [u32]) -> Bool { @search(0, state_of(values)).is_match }

test "a search finds exactly the calls that were stored" (states: List<[Digit; 4]>) {
  var tree = Tree.new(2, 1000), stored = List<PastCall>(), inputs = List<Access>()
  for values in states {
    state = state_of(values.map(digit => u32(digit)))
    call = call_on(state)
    search = tree.search(1, state)
    expect search.is_match == stored.has(call)
    expect tree.search(0, state).last is none
    if search.is_match and search.last is some(id) {
      tree.gather_inputs(id, edit inputs)
      expect inputs == call.inputs and tree.outputs(id) == call.outputs
      expect search.compared == call.inputs.size
    } else {
      expect tree.store(1, call)
      stored.push(call)
    }
  }
}

test "calls share the inputs that they begin with" {
  var tree = Tree.new(1, 100)
  tree.remember([0, 0, 0, 0])
  expect tree.size() == 1 + 4 + 1
  tree.remember([0, 0, 0, 1])
  expect tree.size() == 6 + 1 + 1 + 1
}

test "a call with no inputs always matches" {
  var tree = Tree.new(1, 1)
  expect tree.store(0, PastCall {}) and tree.knows([7])
}

test "the tree stays within its bound, and has the newest call" (states: List<[Digit; 4]>) {
  capacity = each(6, 7, 20)
  var tree = Tree.new(1, capacity)
  for digits in states {
    values = digits.map(digit => u32(digit))
    if tree.knows(values) { tree.reuse(values) } else { tree.remember(values) }
    expect tree.size() <= capacity and tree.knows(values)
  }
}

test "a call that's larger than the whole tree is refused, and evicts nothing" {
  var tree = Tree.new(1, 5)
  tree.remember([2, 0, 0, 2])
  expect not tree.store(0, call_on(state_of([0, 0, 0, 0])))
  expect tree.knows([2, 0, 0, 2])
}

// A call of a second subroutine, which reads r0 and takes two entries.
fn small_call(value: u32, cycles: u64 = 0) -> PastCall {
  PastCall { inputs: [Access { location: 0, value }], cycles }
}

test "a call that's reused outlives the one that it shared its inputs with" {
  var tree = Tree.new(2, 20), inputs = List<Access>()
  tree.remember([0, 0, 0, 0])
  tree.remember([0, 0, 0, 1])
  for value in 0..100 {
    tree.reuse([0, 0, 0, 1])
    _ = tree.store(1, small_call(u32(value)))
  }

  expect tree.knows([0, 0, 0, 1]) and not tree.knows([0, 0, 0, 0])
  id = tree.roots[0] else panic("it's known")
  tree.gather_inputs(id, edit inputs)
  expect PastCall { inputs, outputs: tree.outputs(id) } == call_on(state_of([0, 0, 0, 1]))

  // It goes too, once it's no longer used.
  for value in 100..120 { _ = tree.store(1, small_call(u32(value))) }
  expect not tree.knows([0, 0, 0, 1])
}

test "the most recently used calls are kept, whatever they cost" {
  var tree = Tree.new(1, 8)
  for value, cycles in [u64(5), 90, 7, 80] { _ = tree.store(0, small_call(u32(value), cycles)) }
  for value in [u32(1), 2, 0] { tree.reuse([value]) }
  _ = tree.store(0, small_call(4))
  expect [u32(0), 1, 2, 3, 4].filter(value => tree.knows([value])) == [0, 2, 4]
}

test "a call that doesn't fit in half of the tree is passed over, and an older one is kept" {
  var tree = Tree.new(2, 10)
  for value in 0..2 { _ = tree.store(1, small_call(u32(value))) }
  tree.remember([0, 0, 0, 0])
  _ = tree.store(1, small_call(2))
  expect not tree.knows([0, 0, 0, 0])
  expect [u32(0), 1, 2].all(value => tree.search(1, state_of([value])).is_match)
}

test "a call that needs the whole tree gets it" {
  var tree = Tree.new(2, 6)
  _ = tree.store(1, small_call(0))
  tree.note_reuse(0)
  tree.remember([0, 0, 0, 0])
  expect tree.knows([0, 0, 0, 0]) and tree.size() == 6
}
