import system { FakeLog, FakeStdout }

test "the demo shows a refusal, and each port's handling of a voice packet" {
  var stdout = FakeStdout.new()
  code = with Console = edit stdout, Log = FakeLog.new() { main() }
  expect code == 0

  lines = stdout.out.utf8_lossy().lines()
  expect lines[1] == "  port shop can output mark 34, so it has to map 34 to itself"
  expect lines.last_items(4) == [
    "  uplink: 0xbb becomes 0xbb",
    "  home: 0xbb becomes 0x03",
    "  shop: 0xbb becomes 0x8b",
    "  studio: 0xbb becomes 0xbb",
  ]
}
