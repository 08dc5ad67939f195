import system { FakeLog, FakeStdout }

test "the stop that's dragged away comes back as it was" {
  var stdout = FakeStdout.new()
  code = with Console = edit stdout, Log = FakeLog.new() { main() }
  expect code == 0

  output = stdout.out.utf8_lossy()
  scenes = output.trim_end().split_text("\n\n").map(scene => scene.lines()[1..].join("\n"))
  expect scenes[2].contains("▒█") and not scenes[3].contains("▒█") and scenes[4] == scenes[2]
}
