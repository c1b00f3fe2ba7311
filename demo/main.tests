import system { FakeLog, FakeStdout }

test "only the students whose grade changed are regraded" {
  var stdout = FakeStdout.new()
  code = with Console = edit stdout, Log = FakeLog.new() { main() }
  expect code == 0
  expect stdout.out.utf8_lossy().lines() == [
    "The pass mark is locked at 60.",
    "  F 0-59, D 60-69, C 70-79, B 80-89, A 90-100",
    "Starting B at 72 pushes C down.",
    "  Cho (68) goes from D to C",
    "  Ben (74) goes from C to B",
    "  F 0-59, D 60-66, C 67-71, B 72-89, A 90-100",
    "Starting B at 65 would push the pass mark.",
    "  Refused: the boundary below D is locked",
    "A+ is split from A.",
    "  Ada (97) goes from A to A+",
    "  F 0-59, D 60-66, C 67-71, B 72-89, A 90-96, A+ 97-100",
    "D is removed, and C takes its scores.",
    "  Dev (61) goes from D to C",
    "  F 0-59, C 60-71, B 72-89, A 90-96, A+ 97-100",
  ]
}
