import system { FakeLog, FakeStdout }

test "the demo tells its story" {
  var stdout = FakeStdout.new()
  code = with Console = edit stdout, Log = FakeLog.new() { main() }
  expect code == 0
  expect stdout.out.utf8_lossy().lines() == [
    "Each has stored something:",
    "  editor: page ONEPAGE twopage six",
    "  viewer: mine onePAGE twopage six",
    "  read:   page ONEPAGE twopage six",
    "  disk:   page onepage twopage six",
    "A flush writes 16 bytes at offset 0.",
    "The file is shortened to 12 bytes:",
    "  editor: fault at address 4112: its page is wholly beyond the end of the file",
    "  viewer: fault at address 4112: its page is wholly beyond the end of the file",
    "And extended again:",
    "  editor: page ONEPAGE............",
    "  viewer: mine onePAGE............",
  ]
}
