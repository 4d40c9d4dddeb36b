// What a stretch of code reads and writes, in the terms that the claims use. None of it is built.

import ./instruction { shared_count }
import ./state { Access, AddressRange, has_location, memory_start }

// Whether a location is a shared register or a word of memory.
internal spec fn is_shared(location: Int) -> Bool {
  0 <= location < shared_count or location >= memory_start
}

// One access to a shared location. A trace is a list of these, in the order that they happen.
internal spec type Event = read(Int, Int) | write(Int)

// What a whole trace does with one location.
internal spec data Use {
  input: Int?,  // The value that it read there, if it did so before any write.
  is_written: Bool,
}

internal spec fn no_use() -> Use { Use { input: none, is_written: false } }

internal spec fn Use.is_touched(self) -> Bool { @input is not none or @is_written }

internal spec fn Use.followed_by(self, later: Use) -> Use {
  Use {
    input: if @is_touched() { @input } else { later.input },
    is_written: @is_written or later.is_written,
  }
}

internal spec fn Event.use_of(self, location: Int) -> Use {
  match self {
    :read(at, value) => Use { input: if at == location { value } else { none }, is_written: false }
    :write(at) => Use { input: none, is_written: at == location }
  }
}

internal spec fn use_in(trace: [Event], location: Int) -> Use {
  last = trace.last() else return no_use()
  use_in(trace[..trace.size - 1], location).followed_by(last.use_of(location))
}

internal proof fn use_in_joined(first: [Event], second: [Event], location: Int) {
  about use_in(first + second, location)
  claim use_in(first + second, location)
    == use_in(first, location).followed_by(use_in(second, location))

  if second.size > 0 { use_in_joined(first, second[..second.size - 1], location) }
}

// Whether a trace writes no word of a range.
internal spec fn stays_out_of(trace: [Event], range: AddressRange) -> Bool {
  every location: Int {
    if range.covers(location) { not use_in(trace, location).is_written }
  }
}

// In these, `size` is the number of locations.

internal spec fn have_same_uses(first: [Event], second: [Event], size: Int) -> Bool {
  every location in 0..size { use_in(first, location) == use_in(second, location) }
}

// How many different locations a trace touches.
internal spec fn place_count(trace: [Event], size: Int) -> Int {
  opaque

  require size >= 0

  range_list(0, size).count(location => use_in(trace, location).is_touched())
}

// Whether these are all of a trace's inputs, and no others.
internal spec fn lists_inputs(inputs: [Access], trace: [Event], size: Int) -> Bool {
  (every input in inputs {
    input.location < size and use_in(trace, input.location).input == input.value
  })
    and every location in 0..size {
      use_in(trace, location).input is none or has_location(inputs, location)
    }
}

// Whether these have all the locations that a trace writes, and no others.
internal spec fn lists_writes(outputs: [Access], trace: [Event], size: Int) -> Bool {
  (every output in outputs {
    output.location < size and use_in(trace, output.location).is_written
  })
    and every location in 0..size {
      not use_in(trace, location).is_written or has_location(outputs, location)
    }
}

// The same, with the values that the trace left in `words`.
internal spec fn lists_outputs(outputs: [Access], trace: [Event], words: [u32]) -> Bool {
  lists_writes(outputs, trace, words.size)
    and every output in outputs { output.value == words[output.location] }
}
