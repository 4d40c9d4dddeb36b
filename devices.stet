// The processor's way to the outside world.

pub module

// Answers the `input` and `output` instructions. A device can't reach registers or memory.
pub port Devices {
  // Returns none if nothing can be read on that channel, which is a fault.
  input(channel: u32) -> u32?

  // Returns false if nothing can be written on that channel, which is a fault.
  output(channel: u32, value: u32) -> Bool
}

// What a program gets if its host attaches nothing.
pub data NoDevices {}

pub NoDevices is Devices {
  fn input(self, _channel: u32) -> u32? { none }
  fn output(self, _channel: u32, _value: u32) -> Bool { false }
}

default Devices = NoDevices {}
