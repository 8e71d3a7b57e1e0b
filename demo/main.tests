import system { FakeLog, FakeStdout }

test "the driver avoids the burst of gain, and cuts no hit" {
  var stdout = FakeStdout.new()
  code = with Console = edit stdout, Log = FakeLog.new() { main() }
  output = stdout.out.utf8_lossy()
  expect code == 0
  expect output.contains("Switching the relays at once: up to 56 dB, with 480 samples of clicks")
  expect output.contains("With the driver: up to 40 dB, with 0 samples of clicks")
  expect output.contains("Hits cut: 0. Clicks: 0")
}
