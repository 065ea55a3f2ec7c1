import system { FakeLog, FakeStdout }

test "the demo draws every scene, and only Ray is orange when Ray speaks up" {
  var stdout = FakeStdout.new()
  code = with Console = edit stdout, Log = FakeLog.new() { main() }
  expect code == 0

  svg = stdout.out.utf8_lossy()
  expect svg.count("<g ") == story().size
  scene = svg.split_text("<g ").first_where(part => part.contains("Ray speaks")) else ""
  expect scene.count("#c8641e") == 1 and scene.count("#3d6b99") == 15
}
