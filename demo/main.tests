import system { FakeLog, FakeStdout }

test "the thermostat reuses its levels, and notices a new weight" {
  var stdout = FakeStdout.new()
  code = with Console = edit stdout, Log = FakeLog.new() { main() }
  expect code == 0
  expect stdout.out.utf8_lossy() == """
    Monday: 119,090 units of heat
                   calls  reused  recorded  device  net cycles saved
      control      1,440       0         0   1,440            -1,440
      level        1,440   1,433         7       0           662,823
      square_root     21      15         6       0             2,011
      53,104 cycles in place of 716,498
    Tuesday, with a new weight for the fifth degree: 141,040 units of heat
                   calls  reused  recorded  device  net cycles saved
      control      1,440       0         0   1,440            -1,440
      level        1,440   1,438         2       0           685,206
      square_root     11      10         1       0             1,530
      52,274 cycles in place of 737,570

    """
}
