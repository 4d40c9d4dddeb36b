// The sizes and limits that a core is made with.

import ./state { MemorySize }
import ./tree { TreeSize }

pub type Depth = Size where it >= 1

pub data Options {
  memory_size: MemorySize = 1 << 16,  // In words.
  max_depth: Depth = 10_000,  // How many calls may be under way, counting the one that `run` makes.

  // How many different shared registers and words of memory a call may touch and still be recorded.
  recording_size: Size = 256,
  tree_size: TreeSize = 1 << 16,
}
