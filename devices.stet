// The processor's way to the outside world.

pub module

// Answers the `input` and `output` instructions. A device can't reach registers or memory.
pub trait Devices {
  // Returns none if nothing can be read on that channel, which is a fault.
  input(edit self, channel: u32) -> u32?

  // Returns false if nothing can be written on that channel, which is a fault.
  output(edit self, channel: u32, value: u32) -> Bool
}

// What a program gets if its host attaches nothing.
pub data NoDevices {}

pub NoDevices is Devices {
  fn input(edit self, _channel: u32) -> u32? { none }
  fn output(edit self, _channel: u32, _value: u32) -> Bool { false }
}
