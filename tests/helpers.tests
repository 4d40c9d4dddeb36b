import sim
import tasks
import ../devices { Devices }
import ../recall { Builder, Code, Core, Fault, Figures, Options, Profile, Report, Subroutine }
import ../registers { r0 }
import ./model { Stopped }

// These two declare and define a subroutine that doesn't call itself.
pub fn unmarked(edit builder: Builder, name: Str, write: fn(edit Code)) -> Subroutine {
  subroutine = builder.declare(name)
  builder.define(subroutine, write)
  subroutine
}

pub fn marked(edit builder: Builder, name: Str, write: fn(edit Code)) -> Subroutine {
  subroutine = builder.declare(name, marked: true)
  builder.define(subroutine, write)
  subroutine
}

pub fn add_square(edit builder: Builder, is_marked: Bool = true) -> Subroutine {
  square = builder.declare("square", is_marked)
  builder.define(square, (edit code) => code.multiply(r0, r0, r0))
  square
}

pub fn add_double(edit builder: Builder, is_marked: Bool = true) -> Subroutine {
  double = builder.declare("double", is_marked)
  builder.define(double, (edit code) => code.add(r0, r0, r0))
  double
}

// A builder that has only square, and the double that another builder declared in the same place.
pub data MixUp { builder: Builder, square: Subroutine, foreign_double: Subroutine }

pub fn mix_up() -> MixUp {
  var builder = Builder.new(), other = Builder.new()
  square = add_square(edit builder, is_marked: false)
  MixUp { builder, square, foreign_double: add_double(edit other, is_marked: false) }
}

// What `define` says of a definition, or none if it's accepted.
pub fn refusal(edit builder: Builder, subroutine: Subroutine, write: fn(edit Code)) -> Text? {
  builder.define(subroutine, write) catch error { return "{error}" }
  none
}

pub fn small_core(builder: Builder) -> Core {
  Core.new(builder.finish(), Options { memory_size: 64 })
}

pub fn panics(action: concurrent fn()) -> Bool {
  sim.allow_panics(1)
  tasks.isolated(() => action()) catch _ { return true }
  false
}

// The fault of a run that has to fail.
pub fn fault_of(
  edit core: Core,
  subroutine: Subroutine,
  arguments: [u32],
  max_cycles: Int? = none,
  profiled: Bool = true,
) -> Fault {
  _ = core.run(subroutine, arguments, max_cycles, profiled) catch fault { return fault }
  panic("the run has to fail")
}

pub fn profile_of(report: Report) -> Profile {
  report.profile else panic("the run was asked for a profile")
}

pub fn figures_of(report: Report, subroutine: Subroutine) -> Figures {
  profile_of(report).figures(subroutine)
}

// Runs a subroutine of a program that `programs.assemble` built.
pub fn run_numbered(
  edit core: Core,
  edit device: Counter,
  subroutine: Subroutine,
  max_cycles: Int?,
  profiled: Bool = false,
) -> (Report, Stopped?) {
  report = core.run_with(edit device, subroutine, [], max_cycles, profiled) catch fault {
    routine = fault.subroutine.to_int() else panic("routines are named by their numbers")
    return (fault.report, Stopped { reason: fault.reason, routine, at: fault.instruction })
  }

  (report, none)
}

// Channel 0 reads as 1, 2, 3 and so on, and logs what's written to it. There are no others.
pub data Counter { count: u32 = 0, written: List<u32> = [] }

pub Counter is Devices {
  fn input(edit self, channel: u32) -> u32? {
    if channel != 0 { return none }
    @count += 1
    @count
  }

  fn output(edit self, channel: u32, value: u32) -> Bool {
    if channel == 0 { @written.push(value) }
    channel == 0
  }
}
