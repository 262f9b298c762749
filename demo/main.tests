import system { FakeLog, FakeStdout }

test "the answers sharpen as the slips are cleared up" {
  var stdout = FakeStdout.new()
  code = with Console = edit stdout, Log = FakeLog.new() { main() }
  expect code == 0
  expect stdout.out.utf8_lossy().lines() == [
    "As entered (3 writes kept)",
    "  103 last paid $40 if the pink slip is theirs",
    "  103 last paid $25 if the blue slip is theirs and the pink slip isn't theirs",
    "  103 last paid $10 if the pink slip isn't theirs and the blue slip isn't theirs",
    "  108 last paid $40 if the pink slip is theirs",
    "  108 last paid $25 if the blue slip is theirs and the pink slip isn't theirs",
    "  108 last paid nothing if the pink slip isn't theirs and the blue slip isn't theirs",
    "  109 last paid $40 if the pink slip is theirs",
    "  109 last paid nothing if the pink slip isn't theirs",
    "The pink slip isn't 109's, and the blue one is 103's (2 writes kept)",
    "  103 last paid $40 if the pink slip is theirs",
    "  103 last paid $25 if the pink slip isn't theirs",
    "  108 last paid $40 if the pink slip is theirs",
    "  108 last paid nothing if the pink slip isn't theirs",
    "The pink slip is 108's (2 writes kept)",
    "  103 last paid $25 for certain",
    "  108 last paid $40 for certain",
  ]
}
