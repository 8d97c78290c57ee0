import system { FakeLog, FakeStdout }

test "Bo is kept for French until the dispute overflows, and the outage moves on from Cy" {
  var stdout = FakeStdout.new()
  code = with Console = edit stdout, Log = FakeLog.new() { main() }
  expect code == 0

  printed = stdout.out.utf8_lossy()
  expect printed.lines().filter(line => not line.contains(" waits: ")) == [
    "After 0s:",
    "  refund goes to Ann",
    "After 10s:",
    "  facture goes to Bo",
    "After 40s:",
    "After 45s:",
    "After 60s:",
    "  invoice goes to Ann",
    "After 120s:",
    "  dispute goes to Bo",
    "After 180s:",
    "  outage rings for Cy",
    "After 200s:",
    "  outage stops ringing for Cy",
    "  outage rings for Di",
    "After 205s:",
    "After 230s:",
    "After 235s:",
    "  outage rings for Di",
    "After 240s:",
  ]

  expect printed.contains("invoice waits: Ann is full; Bo is reserved for French\n")
  expect printed.contains(
    "outage waits: Cy is paused; Di passed on it until 2027-01-07T09:03:55.000Z\n"
  )
}
