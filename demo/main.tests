import system { FakeLog, FakeStdout }

test "the waiata end up at the marae, and nowhere else" {
  var stdout = FakeStdout.new()
  code = with Console = edit stdout, Log = FakeLog.new() { main() }
  expect code == 0

  printed = stdout.out.utf8_lossy()
  expect printed.contains("room overseas: the permitted devices are full\n")
  expect printed.contains("/whānau may be on [0], 4 blocks on 0, 7 blocks on 1 (misplaced)\n")
  expect printed.lines().last_items(3) == [
    "Device 0 has the waiata.",
    "Device 1 has no trace of the waiata.",
    "Device 2 has no trace of the waiata.",
  ]
}
