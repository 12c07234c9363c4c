import system { FakeLog, FakeStdout }

test "the demo replays the game, and then prunes it" {
  var stdout = FakeStdout.new()
  code = with Console = edit stdout, Log = FakeLog.new() { main() }
  expect code == 0
  expect stdout.out.utf8_lossy().lines() == [
    "The whole game:",
    "  turn 0: []",
    "  turn 1: [K . . *]",
    "  turn 2: [. K . *]",
    "  turn 3: [K . . * *]",
    "  turn 4: [K . .]",
    "Turns 1 and 2 differ at [0, 1], and 1 and 3 at [4].",
    "Square 0 has held:",
    "  K from turn 1 until turn 2",
    "  . from turn 2 until turn 3",
    "  K from turn 3 until now",
    "With turn 2 pinned, a prune removes 3 entries, and leaves:",
    "  turn 2: [. K . *]",
    "  turn 4: [K . .]",
    "Turn 3 is refused: version 3 has been pruned.",
  ]
}
