import system { FakeLog, FakeStdout }

test "the chat gets through during the uploads, and the photo survives the video" {
  var stdout = FakeStdout.new()
  code = with Console = edit stdout, Log = FakeLog.new() { main() }
  expect code == 0
  expect stdout.out.utf8_lossy().lines() == [
    `12 ms: "Did you get my files?", sent at 10 ms`,
    `41 ms: "Never mind the video.", sent at 40 ms`,
    "51 ms: channel 2 gave up its message",
    "92 ms: a file of 100000 bytes, sent at 0 ms",
  ]
}
