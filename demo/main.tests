import system { FakeLog, FakeStdout }

test "the demo finds the lid's hinge, and doubts a lid that hardly opens" {
  var stdout = FakeStdout.new()
  code = with Console = edit stdout, Log = FakeLog.new() { main() }
  expect code == 0
  expect stdout.out.utf8_lossy() == """
    hinged at (0.00, 0.15, 0.10) about (-1.00, 0.00, 0.00)
      0.0 degrees, off by 0.04 mm
      25.0 degrees, off by 0.17 mm
      60.0 degrees, off by 0.13 mm
      95.0 degrees, off by 0.06 mm
      40.0 degrees, off by 0.19 mm
    wide open, it has turned 95.0 degrees about (-1.00, 0.00, 0.00)
    perhaps hinged, but it needs to move further

    """
}
