import system { FakeLog, FakeStdout }

test "the second frame uploads only what changed" {
  var stdout = FakeStdout.new()
  code = with Console = edit stdout, Log = FakeLog.new() { main() }
  expect code == 0
  expect stdout.out.utf8_lossy().ends_with("""
    frame 2
      red crate (material at 0, object at 0): frame 48..120, frame 308..312
      red barrel (material at 0, object at 256): no uploads
      blue crate (material at 256, object at 512): no uploads

    """)
}
