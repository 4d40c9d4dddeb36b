fn finished(edit recorder: Recorder, state: State, now: Int = 0) -> PastCall {
  var call = PastCall {}
  recorder.finish(state, now, edit call)
  call
}

fn pairs(accesses: [Access]) -> List<(u32, u32)> {
  accesses.map(access => (access.location, access.value))
}

test "inputs are the first reads in order, and outputs are the final values" {
  var recorder = Recorder.new(8, 8), state = State.new(8)
  recorder.begin(1, now: 70)
  recorder.note_read(28, 7)
  recorder.note_write(3)
  recorder.note_read(3, 1)  // It wrote this itself.
  recorder.note_read(2, 5)
  recorder.note_write(28)
  recorder.note_read(28, 9)
  state.words[3] = 30
  state.words[28] = 200

  call = finished(edit recorder, state, now: 100)
  expect pairs(call.inputs) == [(28, 7), (2, 5)] and pairs(call.outputs) == [(28, 200), (3, 30)]
  expect call.cycles == 30 and call.nesting == 0 and not recorder.is_recording()
}

test "a nested call's inputs are its caller's too, unless the caller supplied them" {
  var recorder = Recorder.new(0, 8)
  state = State.new(0)
  recorder.begin(1, now: 0)
  recorder.note_read(0, 10)
  recorder.note_write(1)
  recorder.begin(3, now: 0)
  for location in [u32(1), 2, 0] { recorder.note_read(location, 10 + location) }
  recorder.note_write(0)
  recorder.note_depth(4)

  inner = finished(edit recorder, state)
  outer = finished(edit recorder, state)
  expect pairs(inner.inputs) == [(1, 11), (2, 12), (0, 10)] and inner.nesting == 1
  expect pairs(outer.inputs) == [(0, 10), (2, 12)] and outer.nesting == 3
  expect pairs(outer.outputs) == [(0, 0), (1, 0)]
}

test "an overflow drops the recordings around it too, and leaves nothing behind" {
  var recorder = Recorder.new(0, 2)
  recorder.begin(1, now: 0)
  recorder.begin(2, now: 0)
  recorder.note_write(0)
  recorder.note_write(1)
  expect recorder.is_recording_at(2)
  recorder.note_read(2, 0)
  expect not recorder.is_recording() and recorder.journal.latest.all(latest => latest == 0)
}

test "a caller overflows when its callee's locations join its own" {
  var recorder = Recorder.new(0, 2)
  recorder.begin(1, now: 0)
  recorder.note_write(0)
  recorder.begin(2, now: 0)
  other = each(u32(0), 2)
  recorder.note_write(1)
  recorder.note_write(other)
  expect finished(edit recorder, State.new(0)).outputs.size == 2
  expect recorder.is_recording_at(1) == (other == 0)
}
