// The bounded tree of past calls.
//
// A subroutine that has read the same values so far always reads the same location next, so its
// calls form a tree that forks only on values. Each answer is a branch of that tree. It holds the
// inputs from where it leaves its parent to its end, side by side, and so a search is a linear scan
// with one hash lookup for each fork that it takes.
//
// A call has three forms:
// - A `PastCall` is what the recorder saw: all of its inputs and outputs, its cycles and nesting.
// - A `Stored` is a PastCall with its subroutine. The claims see the tree as a list of these.
// - An `Answer` is how the tree really holds one. It points to cells for its outputs and its own
//   inputs, and to a parent for the inputs that it shares.

import ./state { Access, Location, PastCall, State, has_values }

// In entries. A call takes one, one for each output, and one for each input after those that it
// shares with an earlier call.
pub type TreeSize = Int where 0 <= it < 1 << 32

// The entries that a call takes, if it shares none of these inputs.
inline fn entries_for(input_count: Int, output_count: Int) -> Int { 1 + input_count + output_count }

internal type AnswerId = u32

internal type Tree {
  internal readonly capacity: TreeSize,
  roots: List<AnswerId?>,  // For each subroutine, the answer that its searches start from.
  answers: List<Answer> = [],
  cells: List<Access> = [],           // Each answer's own inputs, and then its outputs.
  forks: Map<u64, AnswerId> = Map(),  // See fork_key.
  uses: Int = 0,                      // How many times a call has been stored or reused.

  // For each subroutine, the entries that its calls hold, and how many of its calls have ever been
  // dropped to make room.
  internal readonly entries: List<Int>,
  internal readonly evicted: List<Int>,

  // The call that each answer stands for, as it was given to `store`.
  internal readonly stored: ProofOnly<List<Stored>> = proof_only([]),
}
  // It stays within its bound, and each entry is counted against a subroutine.
  claim @answers.size + @cells.size <= @capacity and @forks.size <= @answers.size
  claim @stored.size == @answers.size and @entries.sum() == @answers.size + @cells.size
  // Each call can be got back just as it was stored, from its own cells and its ancestors'.
  claim every id, answer in @answers { answer.stands_for(@stored[id], @cells) }
  claim every id, answer in @answers {
    answer.shared_inputs == 0 or is_linked(@answers, @stored, id)
  }
  // No two answers share a cell, so a fork's key belongs to one parent.
  claim every later in 0..@answers.size {
    every id in 0..later { @answers[id].end <= @answers[later].start }
  }
  // A search starts at a call of the right subroutine, and a fork takes it only to a call that
  // agrees with all that it has compared.
  claim every routine, root in @roots {
    if root is some(id) {
      id < @answers.size and @answers[id].routine == routine and @answers[id].shared_inputs == 0
    }
  }
  claim every key, id in @forks { is_fork(@answers, @stored, key, id) }
  // A subroutine with no root has no calls and no entries, so `forget` and `clear` can pass it by.
  claim every answer in @answers { @roots.get(answer.routine) is some(some(_)) }
  claim @roots.size == @entries.size
  claim every routine, root in @roots { root is not none or @entries[routine] == 0 }
  // Its bound and its number of subroutines never change.
  claim every method {
    @capacity == old @capacity and @entries.size == old @entries.size
  }

internal data Stored { routine: u32, call: PastCall }

internal data Answer {
  routine: u32,
  parent: AnswerId,    // Only if it shares some inputs.
  shared_inputs: u32,  // Its first inputs are the same as this many of its parent's.
  start: u32,
  outputs_start: u32,
  end: u32,
  nesting: Int,
  cycles: u64,
  last_use: Int,  // The tree's count of uses when this one was last stored or reused.
}

fn Answer.input_count(self) -> Int { Int(@shared_inputs) + (@outputs_start - @start) }

// The cell that holds one of its own inputs, given that input's position in the order of reading.
inline fn Answer.cell_of(self, position: Int) -> Int { Int(@start) + position - @shared_inputs }

spec fn Answer.stands_for(self, stored: Stored, cells: [Access]) -> Bool {
  call = stored.call
  @routine == stored.routine
    and @cycles == call.cycles
    and @nesting == call.nesting
    and @start <= @outputs_start <= @end <= cells.size
    and call.inputs.size == @shared_inputs + @outputs_start - @start
    and (every i in @shared_inputs..call.inputs.size {
      call.inputs[i] == cells[@start + i - @shared_inputs]
    })
    and call.outputs == cells[@outputs_start..@end]
}

// Whether an answer leaves its parent at one of the parent's own inputs, and only by its value.
spec fn is_linked(answers: [Answer], stored: [Stored], id: Int) -> Bool {
  require 0 <= id < answers.size == stored.size

  Answer { parent, shared_inputs, routine, .. } = answers[id]
  if parent >= id { return false }
  inputs = stored[id].call.inputs
  parent_inputs = stored[parent].call.inputs
  routine == answers[parent].routine
    and answers[parent].shared_inputs <= shared_inputs < min(inputs.size, parent_inputs.size)
    and inputs[shared_inputs].location == parent_inputs[shared_inputs].location
    and every i in 0..shared_inputs { inputs[i] == parent_inputs[i] }
}

spec fn is_fork(answers: [Answer], stored: [Stored], key: u64, id: Int) -> Bool {
  if not (0 <= id < answers.size == stored.size and is_linked(answers, stored, id)) { return false }
  Answer { parent, shared_inputs, .. } = answers[id]
  cell = answers[parent].start + shared_inputs - answers[parent].shared_inputs
  key == (cell << 32) + stored[id].call.inputs[shared_inputs].value
}

// How far a search got.
internal data Search {
  last: AnswerId?,  // The last answer that it looked at. It's none if the subroutine has none.
  is_match: Bool,   // Whether all of that answer's inputs matched.
  compared: Size,   // How many inputs it looked at. Only the last of them can have differed.
}

internal fn Tree.new(subroutine_count: Size, capacity: TreeSize) -> Tree {
  claim result.capacity == capacity
    and result.stored == []
    and result.entries.size == subroutine_count

  Tree {
    capacity,
    roots: List.filled(subroutine_count, none),
    entries: List.filled(subroutine_count, 0),
    evicted: List.filled(subroutine_count, 0),
  }
}

internal fn Tree.size(self) -> Int { @answers.size + @cells.size }

internal fn Tree.answer(self, id: AnswerId) -> read Answer {
  claim id < @stored.size
    and result.cycles == @stored[id].call.cycles
    and result.nesting == @stored[id].call.nesting

  @answers[id]
}

internal fn Tree.note_reuse(edit self, id: AnswerId) {
  claim @stored == old @stored

  @uses += 1
  @answers[id].last_use = @uses
}

internal fn Tree.outputs(self, id: AnswerId) -> [Access] {
  claim id < @stored.size and result == @stored[id].call.outputs

  answer = @answers[id]
  @cells[answer.outputs_start..answer.end]
}

// Replaces `inputs` with all of an answer's, in the order they were read.
internal fn Tree.gather_inputs(self, id: AnswerId, edit inputs: List<Access>) {
  claim id < @stored.size and inputs == @stored[id].call.inputs

  var answer = @answers[id]
  spec var ancestor = id
  var missing = answer.input_count()
  inputs.clear()
  inputs.grow_to(missing, Access { location: 0, value: 0 })
  while missing > 0 {
    invariant ancestor < @answers.size and answer == @answers[ancestor]
    invariant answer.shared_inputs <= missing <= @stored[ancestor].call.inputs.size
    invariant every i in 0..missing {
      @stored[ancestor].call.inputs[i] == @stored[id].call.inputs[i]
    }

    own = missing - answer.shared_inputs
    inputs[answer.shared_inputs..missing].copy_from(@cells[answer.start..Int(answer.start) + own])
    missing = answer.shared_inputs
    if missing > 0 {
      spec ancestor = answer.parent
      answer = @answers[answer.parent]
    }
  }
}

// Looks for a past call of a subroutine whose inputs all have the values that they have now.
// This and `follow` are inline, since a short skip is slower if it has to call them.
internal inline fn Tree.search(self, routine: u32, state: State) -> Search {
  claim if result.is_match {
    result.last is some(id)
      and id < @stored.size
      and @stored[id].routine == routine
      and has_values(state.words, @stored[id].call.inputs)
  }

  @follow(routine, (_, location) => Access { location, value: state.words[location] })
}

// Where a search that found some calls, but no match, came to an end. No call of that subroutine
// agrees for longer than the last one that it looked at.
internal fn Tree.differing_location(self, id: AnswerId, compared: Size) -> Location {
  @cells[@answers[id].cell_of(compared - 1)].location
}

// `read_at` is given an input's position in the order of reading and its location, and returns what
// the call in hand reads at that position.
inline fn Tree.follow(self, routine: u32, read_at: fn(Int, Location) -> Access) -> Search {
  claim result.last is not none or not result.is_match
  claim if result.last is some(last) {
    last < @stored.size
      and @stored[last].routine == routine
      and result.compared <= @stored[last].call.inputs.size
      and if result.is_match {
        result.compared == @stored[last].call.inputs.size
      } else {
        result.compared > @answers[last].shared_inputs
      }
  }

  claim if result.last is some(last) {
    every i in 0..result.compared {
      input = @stored[last].call.inputs[i]
      found = read_at(i, input.location)
      found.location == input.location
        and (found.value == input.value) == (result.is_match or i < result.compared - 1)
    }
  }

  var id = @roots[routine] else return Search { last: none, is_match: false, compared: 0 }
  var compared = 0
  loop {
    invariant id < @stored.size and @stored[id].routine == routine
    invariant @answers[id].shared_inputs <= compared <= @stored[id].call.inputs.size
    invariant every i in 0..compared {
      input = @stored[id].call.inputs[i]
      read_at(i, input.location) == input
    }

    answer = @answers[id]

    // After a fork, an answer's first input is the one that has just been compared.
    first = answer.cell_of(compared)
    inputs = @cells[first..answer.outputs_start]
    matched = count_matching(inputs, (i, at) => read_at(compared + i, at))
    if matched == inputs.size {
      return Search { last: id, is_match: true, compared: compared + matched }
    }

    // A call that read some other location here would later be matched on the wrong one.
    location = inputs[matched].location
    found = read_at(compared + matched, location)
    if found.location != location { panic("the values read so far decide what's read next") }

    key = fork_key(first + matched, found.value)
    compared += matched + 1
    id = @forks.get(key) else return Search { last: id, is_match: false, compared }
  }
}

fn count_matching(inputs: [Access], read_at: fn(Int, Location) -> Access) -> Size {
  claim result <= inputs.size
  claim every i in 0..result { read_at(i, inputs[i].location) == inputs[i] }
  claim if result < inputs.size { read_at(result, inputs[result].location) != inputs[result] }

  for i, input in inputs {
    if read_at(i, input.location) != input { return i }
  }

  inputs.size
}

// Stands for finding `value` at the location of the input in a cell that has some other value.
fn fork_key(cell: Int, value: u32) -> u64 {
  claim result == (cell << 32) + value

  (u64(cell) << 32) | u64(value)
}

// Adds a call that matches none in the tree, after making room if need be. Returns false, and
// changes nothing, if it's too large even for an empty tree.
internal fn Tree.store(edit self, routine: u32, call: PastCall) -> Bool {
  claim every kept in @stored { (old @stored).has(kept) or kept == Stored { routine, call } }
  claim result == (1 + call.inputs.size + call.outputs.size <= @capacity)
  claim if result { @stored.last() == Stored { routine, call } } else { @stored == old @stored }

  if entries_for(call.inputs.size, call.outputs.size) > @capacity { return false }

  @uses += 1
  var room = @capacity / 2
  while not @insert(routine, call, @uses) {
    @keep_most_recent(room)
    room = 0  // If that wasn't enough, they all go.
  }

  true
}

// Empties the tree, except for the most recently used calls that fit in `room` entries. Those
// are the ones that a recursion is about to repeat.
fn Tree.keep_most_recent(edit self, room: Int) {
  claim every survivor in @stored { (old @stored).has(survivor) }

  var newest_first = List.filled_by(@answers.size, id => u32(id))
  newest_first.sort_by_int(id => -@answers[id].last_use)
  var kept = List<(Stored, Int)>(), room_left = room
  for id in newest_first {
    invariant every survivor in kept { @stored.has(survivor.0) }

    answer = @answers[id]
    needed = entries_for(answer.input_count(), @outputs(id).size)
    if needed > room_left {
      @evicted[answer.routine] += 1
      continue
    }

    room_left -= needed
    kept.push((Stored { routine: answer.routine, call: @whole_call(id) }, answer.last_use))
  }

  @clear()
  for (Stored { routine, call }, last_use) in kept {
    if not @insert(routine, call, last_use) { panic("the calls that are kept fit in the tree") }
  }
}

// Drops one subroutine's calls. The others stay, and so does their order of use.
internal fn Tree.forget(edit self, routine: u32) {
  claim @stored == (old @stored).filter(kept => kept.routine != routine)

  // It has no calls, so rebuilding the tree would take time and change nothing.
  if @roots[routine] is none { return }

  // The calls are moved one at a time, since they could be far larger if none shared its inputs.
  before = copy self
  @clear()
  for id, answer in before.answers {
    if answer.routine == routine { continue }
    if not @insert(answer.routine, before.whole_call(u32(id)), answer.last_use) {
      panic("the calls that are left fit as they did before")
    }
  }
}

// The call that an answer stands for, with the inputs that it shares.
fn Tree.whole_call(self, id: AnswerId) -> PastCall {
  claim id < @stored.size and result == @stored[id].call

  answer = @answers[id]
  var call = PastCall { outputs: @outputs(id), cycles: answer.cycles, nesting: answer.nesting }
  @gather_inputs(id, edit call.inputs)
  call
}

fn Tree.clear(edit self) {
  // A small tree is cleared every few calls, so this mustn't visit every subroutine.
  for answer in @answers {
    @roots[answer.routine] = none
    @entries[answer.routine] = 0
  }

  @answers.clear()
  @cells.clear()
  @forks.clear()
  @stored = proof_only([])
}

// Returns false if there's no room.
fn Tree.insert(edit self, routine: u32, call: PastCall, last_use: Int) -> Bool {
  claim @stored == if result { old @stored + [Stored { routine, call }] } else { old @stored }

  search = @follow(routine, (position, _) => call.inputs[position])
  if search.is_match {
    panic("a call that matches is skipped, or else never returns")
  }

  shared = if search.last is none { 0 } else { search.compared - 1 }
  own_inputs = call.inputs[shared..]
  needed = entries_for(own_inputs.size, call.outputs.size)
  if @size() + needed > @capacity { return false }

  @entries[routine] += needed
  id = u32(@answers.size)
  if search.last is some(parent) {
    @forks[fork_key(@answers[parent].cell_of(shared), own_inputs[0].value)] = id
  } else {
    @roots[routine] = id
  }

  start = @cells.size
  @cells.extend(own_inputs)
  @cells.extend(call.outputs)
  @answers.push(Answer {
    routine,
    parent: search.last else id,
    shared_inputs: u32(shared),
    start: u32(start),
    outputs_start: u32(start + own_inputs.size),
    end: u32(@cells.size),
    nesting: call.nesting,
    cycles: call.cycles,
    last_use,
  })

  @stored = proof_only(@stored + [Stored { routine, call }])
  true
}
