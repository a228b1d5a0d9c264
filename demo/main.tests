import system { FakeLog, FakeStdout }

test "every format finds the same best vector as the doubles do" {
  set_time_limit(120s)
  var stdout = FakeStdout.new()
  code = with Console = edit stdout, Log = FakeLog.new() { main() }
  expect code == 0
  printed = stdout.out.utf8_lossy()
  for start in ["doubles  1024", "fp8       132", "fp6       100", "fp4        68"] {
    expect printed.contains("{start}  #223 ")
  }
}
