import system { FakeLog, FakeStdout }

test "the robot blunders into the cup, and later takes the shortest way round it" {
  var stdout = FakeStdout.new()
  code = with Console = edit stdout, Log = FakeLog.new() { main() }
  expect code == 0

  printed = stdout.out.utf8_lossy()
  trips = printed.lines().filter(line => line.starts_with("Trip"))
  expect trips.first() == "Trip 1: 96 steps, 66 estimates remembered"

  // The shortest way is 20 steps across, 4 up and 4 down.
  expect trips.last() == "Trip 5: 28 steps, 104 estimates remembered"
}
