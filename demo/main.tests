import system { FakeStdout }

test "the demo finds the format's three mistakes" {
  var stdout = FakeStdout.new()
  with Console = edit stdout { main() }

  printed = stdout.out.utf8_lossy()
  expect printed.lines().filter(line => line.starts_with("kept") or line.starts_with("BROKEN")) == [
    "kept: round trips",
    "kept: marks its end",
    "BROKEN: is canonical",
    "BROKEN: sorts like its values",
    "BROKEN: detects damage",
  ]

  expect printed.contains("at 0         07 00 00 d7 28\n  flip 01     X  o  .  .  .\n")
}
