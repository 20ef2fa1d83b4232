import system { FakeLog, FakeStdout }

test "the flight ends with every needle on its calibrated step" {
  var stdout = FakeStdout.new()
  code = with Console = edit stdout, Log = FakeLog.new() { main() }
  expect code == 0
  output = stdout.out.utf8_lossy()
  expect output.ends_with(
    "110 ->  516      310 ->  930     2600 -> 2808\nThe altimeter's sensor corrected 1 slip.\n"
  )
}
