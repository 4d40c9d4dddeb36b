import ../recall { Builder, Code, Core, Options, Subroutine }

// Declares and defines a subroutine that doesn't call itself.
pub fn plain(edit builder: Builder, name: Str, write: fn(edit Code)) -> Subroutine {
  subroutine = builder.declare(name)
  builder.define(subroutine, write)
  subroutine
}

pub fn small_core(builder: Builder) -> Core {
  Core.new(builder.finish(), Options { memory_size: 64 })
}
