import system { FakeLog, FakeStdout }

test "the demo replans its round, and keeps each comment with its argument" {
  var stdout = FakeStdout.new()
  code = with Console = edit stdout, Log = FakeLog.new() { main() }
  expect code == 0
  expect stdout.out.utf8_lossy().lines() == [
    "Planned:          Depot -3- Mill -4- School -7- home, canceled []",
    "Add Harbor:       Depot -3- Mill -6- Harbor -8- School -7- home, canceled [4]",
    "Other way round:  Depot -7- School -8- Harbor -6- Mill -3- home, canceled [3, 7]",
    "Skip Harbor:      Depot -7- School -14- Mill -3- home, canceled []",
    "Nearest first:    Depot -2- Bakery -5- Inn -10- Farm -11- home, canceled [11, 9, 7]",
    "Planner's order:  Depot -7- Inn -10- Farm -9- Bakery -2- home, canceled [2, 5, 11]",
    "Skip the north:   Depot -26- Bakery -2- home, canceled []",
    "draw(",
    "  color,",
    "  width,  # in pixels",
    "  height,",
    ")",
    "Dropped the comment: unused",
  ]
}
