// The bounded tree of past calls.
//
// A subroutine that has read the same values so far always reads the same location next, so its
// calls form a tree that forks only on values. Each answer is a branch of that tree. It holds the
// inputs from where it leaves its parent to its end, side by side, and so a search is a linear scan
// with one hash lookup for each fork that it takes.

import ./state { Access, Location, PastCall, State }

// In entries. A call takes one, one for each output, and one for each input after those that it
// shares with an earlier call.
pub type TreeSize = Int where 0 <= it < 1 << 32

internal type AnswerId = u32

internal type Tree {
  internal readonly capacity: TreeSize,
  roots: List<AnswerId?>,  // For each subroutine, the answer that its searches start from.
  answers: List<Answer> = [],
  cells: List<Access> = [],           // Each answer's own inputs, and then its outputs.
  forks: Map<u64, AnswerId> = Map(),  // See fork_key.
}
  claim @answers.size + @cells.size <= @capacity and @forks.size <= @answers.size
  claim every method { @capacity == old @capacity }

internal data Answer {
  routine: u32,
  parent: AnswerId,    // Only if it shares some inputs.
  shared_inputs: u32,  // Its first inputs are the same as this many of its parent's.
  start: u32,
  outputs_start: u32,
  end: u32,
  nesting: Int,
  cycles: Int,
  was_reused: Bool = false,  // Since the tree was last full.
}

fn Answer.input_count(self) -> Int { Int(@shared_inputs) + (@outputs_start - @start) }

// How far a search got.
internal data Search {
  last: AnswerId?,  // The last answer that it looked at. It's none if the subroutine has none.
  is_match: Bool,   // Whether all of that answer's inputs matched.
  compared: Size,   // How many inputs it looked at. Only the last of them can have differed.
}

internal fn Tree.new(subroutine_count: Size, capacity: TreeSize) -> Tree {
  claim result.capacity == capacity

  Tree { capacity, roots: List.filled(subroutine_count, none) }
}

internal fn Tree.size(self) -> Int { @answers.size + @cells.size }

internal fn Tree.answer(self, id: AnswerId) -> read Answer { @answers[id] }

internal fn Tree.note_reuse(edit self, id: AnswerId) { @answers[id].was_reused = true }

internal fn Tree.outputs(self, id: AnswerId) -> [Access] {
  answer = @answers[id]
  @cells[answer.outputs_start..answer.end]
}

// Replaces `inputs` with all of an answer's, in the order they were read.
internal fn Tree.gather_inputs(self, id: AnswerId, edit inputs: List<Access>) {
  var answer = @answers[id]
  var missing = answer.input_count()
  inputs.clear()
  inputs.grow_to(missing, Access { location: 0, value: 0 })
  while missing > 0 {
    own = missing - answer.shared_inputs
    inputs[answer.shared_inputs..missing].copy_from(@cells[answer.start..Int(answer.start) + own])
    missing = answer.shared_inputs
    if missing > 0 { answer = @answers[answer.parent] }
  }
}

// Looks for a past call of a subroutine whose inputs all have the values that they have now.
internal fn Tree.search(self, routine: u32, state: State) -> Search {
  @follow(routine, (_, location) => state.words[location])
}

// `value_at` is given an input's position in the order of reading, and its location.
fn Tree.follow(self, routine: u32, value_at: fn(Int, Location) -> u32) -> Search {
  var id = @roots[routine] else return Search { last: none, is_match: false, compared: 0 }
  var compared = 0
  loop {
    answer = @answers[id]

    // After a fork, an answer's first input is the one that has just been compared.
    first = Int(answer.start) + compared - answer.shared_inputs
    inputs = @cells[first..answer.outputs_start]
    matched = count_matching(inputs, (i, location) => value_at(compared + i, location))
    if matched == inputs.size {
      return Search { last: id, is_match: true, compared: compared + matched }
    }

    key = fork_key(first + matched, value_at(compared + matched, inputs[matched].location))
    compared += matched + 1
    id = @forks.get(key) else return Search { last: id, is_match: false, compared }
  }
}

fn count_matching(inputs: [Access], value_at: fn(Int, Location) -> u32) -> Size {
  for i, input in inputs {
    if value_at(i, input.location) != input.value { return i }
  }

  inputs.size
}

// Stands for finding `value` at the location of the input in a cell that has some other value.
fn fork_key(cell: Int, value: u32) -> u64 { (u64(cell) << 32) | u64(value) }

// Adds a call that matches none in the tree, after making room if need be. Returns false, and
// changes nothing, if it's too large even for an empty tree.
internal fn Tree.store(edit self, routine: u32, call: PastCall) -> Bool {
  if 1 + call.inputs.size + call.outputs.size > @capacity { return false }

  // This goes round at most twice, since a second clearing keeps nothing.
  while not @insert(routine, call) { @make_room() }
  true
}

// Empties the tree, except for calls that have been reused since it was last full. Those may fill
// half of it, the costliest first. Otherwise a stream of calls that never repeat would keep wiping
// out the ones that do.
fn Tree.make_room(edit self) {
  var reused = List<AnswerId>()
  for id, answer in @answers {
    if answer.was_reused { reused.push(u32(id)) }
  }

  reused.sort_by_int(id => -@answers[id].cycles)
  var kept = List<(u32, PastCall)>(), room = @capacity / 2
  for id in reused {
    answer = @answers[id]
    size = 1 + answer.input_count() + @outputs(id).size
    if size > room { continue }
    room -= size
    var call = PastCall { outputs: @outputs(id), cycles: answer.cycles, nesting: answer.nesting }
    @gather_inputs(id, edit call.inputs)
    kept.push((answer.routine, call))
  }

  @roots.fill(none)
  @answers.clear()
  @cells.clear()
  @forks.clear()
  for (routine, call) in kept {
    if not @insert(routine, call) { panic("the calls that are kept fit in half of the tree") }
  }
}

// Returns false if there's no room.
fn Tree.insert(edit self, routine: u32, call: PastCall) -> Bool {
  search = @follow(routine, (position, _) => call.inputs[position].value)
  if search.is_match {
    panic("a call that matches is skipped, or else never returns")
  }

  shared = if search.last is none { 0 } else { search.compared - 1 }
  own_inputs = call.inputs[shared..]
  if @size() + 1 + own_inputs.size + call.outputs.size > @capacity { return false }

  id = u32(@answers.size)
  if search.last is some(parent) {
    cell = Int(@answers[parent].start) + shared - @answers[parent].shared_inputs
    @forks[fork_key(cell, own_inputs[0].value)] = id
  } else {
    @roots[routine] = id
  }

  start = @cells.size
  @cells.extend(own_inputs)
  @cells.extend(call.outputs)
  @answers.push(Answer {
    routine,
    parent: search.last else id,
    shared_inputs: u32(shared),
    start: u32(start),
    outputs_start: u32(start + own_inputs.size),
    end: u32(@cells.size),
    nesting: call.nesting,
    cycles: call.cycles,
  })

  true
}
