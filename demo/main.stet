// A thermostat's firmware. For each reading of its sensor it works out a heater level, by a slow
// calculation on a table in memory. Its author never noticed how few different readings there are.

import recall { Builder, Core, Report, Subroutine }
import recall/devices { Devices }
import recall/registers { r0, t0, t1 }

const sensor = 0
const heater = 1

// Memory has the wanted temperature, and then a weight for each degree that a room may be below it.
const wanted_at = 0
const weights_at = 1

// A room that's between 15 and 21 degrees, and a heater that adds up what it's told to give.
type Room { minute: u32 = 0, heat: Int = 0 }

Room is Devices {
  fn input(edit self, channel: u32) -> u32? {
    if channel != sensor { return none }
    @minute += 1
    15 + @minute / 20 % 7
  }

  fn output(edit self, channel: u32, value: u32) -> Bool {
    if channel == heater { @heat += value }
    channel == heater
  }
}

type Firmware { square_root: Subroutine, level: Subroutine, control: Subroutine, day: Subroutine }

fn write_firmware(edit builder: Builder) -> Firmware {
  // r0 becomes its square root, rounded down, by Newton's method.
  square_root = builder.declare("square_root", marked: true)
  builder.define(square_root, (edit code) => {
    again = code.label()
    done = code.label()
    code.branch(r0, :less, 2, done)
    code.move(t0, r0)
    code.shift_right(t1, r0, 1)
    code.place(again)
    code.move(r0, t1)
    code.divide(t1, t0, r0)
    code.add(t1, t1, r0)
    code.shift_right(t1, t1, 1)
    code.branch(t1, :less, r0, again)
    code.place(done)
  })

  // Turns a temperature in r0 into the sum of the roots of the weights of the missing degrees.
  level = builder.declare("level", marked: true)
  builder.define(level, (edit code) => {
    again = code.label()
    done = code.label()
    code.load(t0, wanted_at)
    code.subtract(t0, t0, r0)
    code.place(again)
    code.subtract(t0, t0, 1)
    code.branch(t0, :signed_less, 0, done)
    code.load(r0, t0, weights_at)
    code.call(square_root)
    code.add(t1, t1, r0)
    code.jump(again)
    code.place(done)
    code.move(r0, t1)
  })

  // Marking this is a mistake, since it touches devices. It costs a cycle a call and does no harm.
  control = builder.declare("control", marked: true)
  builder.define(control, (edit code) => {
    code.input(r0, sensor)
    code.call(level)
    code.output(r0, heater)
  })

  day = builder.declare("day")
  builder.define(day, (edit code) => {
    again = code.label()
    code.place(again)
    code.call(control)
    code.add(t0, t0, 1)
    code.branch(t0, :less, 24 * 60, again)
  })

  Firmware { square_root, level, control, day }
}

fn run_day(title: Str, edit core: Core, firmware: Firmware) {
  var room = Room {}
  report = core.run_with(edit room, firmware.day)
  Console.print("{title}: {room.heat.with_commas()} units of heat")
  Console.print("               calls  reused  recorded  device  net cycles saved")
  print_row("control", report, firmware.control)
  print_row("level", report, firmware.level)
  print_row("square_root", report, firmware.square_root)
  Console.print(
    "  {report.cycles().with_commas()} cycles in place of {report.plain_cycles.with_commas()}"
  )
}

fn print_row(name: Str, report: Report, subroutine: Subroutine) {
  counts = report.counts(subroutine)
  var row = "  {name.pad_end(11)}"
  for (number, width) in [
    (counts.calls, 7),
    (counts.reused, 8),
    (counts.recorded, 10),
    (counts.touched_device, 8),
    (counts.net_cycles_saved(), 18),
  ] {
    row.add(number.with_commas().pad_start(width))
  }

  Console.print(row)
}

fn main() {
  var builder = Builder.new()
  firmware = write_firmware(edit builder)
  var core = Core.new(builder.finish())
  core.memory()[wanted_at] = 21
  core.memory()[weights_at..weights_at + 6].copy_from([100, 400, 900, 1600, 2500, 3600])
  run_day("Monday", edit core, firmware)

  // Nobody has to tell the core. Only the calls that read this weight stop matching.
  core.memory()[weights_at + 4] = 10_000
  run_day("Tuesday, with a new weight for the fifth degree", edit core, firmware)
}
