// Protecting a range of memory from stores.

import ../recall { AddressRange, Builder, Core, Options }
import ./helpers { panics }

test "a core has no range at first, and a new range replaces the old one on that core alone" {
  program = Builder.new().finish()
  var core = Core.new(program)
  other = Core.new(program)
  expect core.protected().size == 0

  core.set_protected(100, 4)
  core.set_protected(200, 1)
  expect core.protected() == AddressRange { first: 200, size: 1 } and other.protected().size == 0
}

test "a range may reach either end of memory" {
  (first, size) = each((0, 65_536), (65_535, 1), (0, 0), (65_536, 0))
  var core = Core.new(Builder.new().finish())
  core.set_protected(first, size)
  expect core.protected() == AddressRange { first, size }
}

test "a range that doesn't lie within memory is refused" {
  (first, size) = each(
    (65_535, 2),
    (0, 65_537),
    (65_536, 1),
    (65_537, 0),
    (-1, 2),
    (100, -1),
    ((1 << 32) - 1, 2),
    (Int.max_value(), Int.max_value()),
  )

  core = Core.new(Builder.new().finish())
  expect panics(() => {
    var own_core = copy core
    own_core.set_protected(first, size)
  })
}

test "a core with no memory accepts only a range of no words" {
  var core = Core.new(Builder.new().finish(), Options { memory_size: 0 })
  core.set_protected(0, 0)
  expect panics(() => {
    var own_core = copy core
    own_core.set_protected(0, 1)
  })
}
