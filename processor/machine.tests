import ../devices { NoDevices }
import ../registers { r0 }
import ./program { Builder }

test "a fault's unfinished recording is dropped by the next run" {
  var builder = Builder.new()
  faulty = builder.declare("faulty", marked: true)
  builder.define(faulty, (edit code) => code.divide(r0, r0, 0))
  other = builder.declare("other")
  builder.define(other, (edit code) => code.move(r0, 1))

  var machine = Machine.new(builder.finish(), Options { memory_size: 0 }), devices = NoDevices {}
  expect machine.run(edit devices, faulty, [], 100, profiled: false) fails Fault {
    reason: :divide_by_zero,
    ..,
  }

  _ = machine.run(edit devices, other, [], 100, profiled: false)
  expect not machine.recorder.is_recording()
}
