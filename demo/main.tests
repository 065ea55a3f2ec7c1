import system { FakeLog, FakeStdout }

test "the demo draws every scene, and only Ray is orange when Ray speaks up" {
  var stdout = FakeStdout.new()
  code = with Console = edit stdout, Log = FakeLog.new() { main() }
  expect code == 0

  svg = stdout.out.utf8_lossy()
  expect svg.count("<g ") == story().size
  scene = svg.split_text("<g ").first_where(part => part.contains("Ray speaks")) else ""
  expect scene.count("#c8641e") == 1 and scene.count("#3d6b99") == 15
}

test "the demo shows a panel side by side, and a shared screen in its own shape" {
  var stdout = FakeStdout.new()
  _ = with Console = edit stdout, Log = FakeLog.new() { main() }

  svg = stdout.out.utf8_lossy()
  interview = svg.split_text("<g ").first_where(part => part.contains("Dee interviews")) else ""
  expect interview.contains(`<rect x="0" y="0" width="257" height="193"`)
  expect interview.contains(`<rect x="263" y="0" width="257" height="193"`)
  screen = svg.split_text("<g ").first_where(part => part.contains("Eli shares")) else ""
  expect screen.contains(`<rect x="0" y="0" width="169" height="300"`)
}
