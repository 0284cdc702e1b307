import system { FakeLog, FakeStdout }

test "the second frame uploads only what changed" {
  var stdout = FakeStdout.new()
  code = with Console = edit stdout, Log = FakeLog.new() { main() }
  expect code == 0
  expect stdout.out.utf8_lossy().ends_with("""
    frame 2
      red crate: frame 84..120, frame 308..312, material 0..12, object 48..52
      red barrel: object 48..52
      blue crate: material 0..12, object 48..52

    """)
}
