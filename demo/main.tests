import system { FakeLog, FakeStdout }

test "the evening is filled, and only the shift that isn't needed is dropped" {
  var stdout = FakeStdout.new()
  code = with Console = edit stdout, Log = FakeLog.new() { main() }
  expect code == 0
  expect stdout.out.utf8_lossy() == """
    8:00 to 11:00: 2 on duty
    11:00 to 13:00: 3 on duty
    13:00 to 14:00: 4 on duty
    14:00 to 15:00: 3 on duty
    15:00 to 16:00: 2 on duty
    16:00 to 20:00: 1 on duty
    Fully staffed for 8 hours
    Most staff from 13:00 to 14:00
    Ed is called in from 16:00 to 20:00
    Di can have the day off
    Ann would be missed from 8:00 to 13:00
    Bo would be missed from 8:00 to 13:00
    Bo would be missed from 14:00 to 16:00
    Cy would be missed from 14:00 to 20:00
    Ed would be missed from 16:00 to 20:00

    """
}
