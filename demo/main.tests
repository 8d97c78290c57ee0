import system { FakeLog, FakeStdout }

test "Bo is kept for the French caller, until the dispute overflows" {
  var stdout = FakeStdout.new()
  code = with Console = edit stdout, Log = FakeLog.new() { main() }
  expect code == 0

  printed = stdout.out.utf8_lossy()
  expect printed.lines().filter(line => not line.contains(" waits: ")) == [
    "After 0s:",
    "  refund goes to Ann",
    "After 10s:",
    "  facture goes to Bo",
    "After 40s:",
    "After 45s:",
    "After 60s:",
    "  invoice goes to Ann",
    "After 120s:",
    "  dispute goes to Bo",
  ]

  expect printed.contains("invoice waits: Ann is full; Bo is reserved for French\n")
}
