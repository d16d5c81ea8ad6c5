import system { FakeLog, FakeStdout }

test "the two scans that are kept move down, and read the same" {
  var stdout = FakeStdout.new()
  code = with Console = edit stdout, Log = FakeLog.new() { main() }
  expect code == 0
  expect stdout.out.utf8_lossy() == """
    Before: 14,969,224 bytes in use
      Crab is at 1,500,048, and its last sample is 301
      Vela is at 9,969,224, and its last sample is 591
    After: 11,004,296 bytes in use
      Crab is at 912, and its last sample is 301
      Vela is at 6,004,296, and its last sample is 591
    Bytes copied: 6,368
    Pages remapped: 2,684
    Bytes of padding: 4,264

    """
}
