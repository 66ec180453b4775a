import system { FakeEnv, FakeLog, FakeStdout }

// Returns the exit code, the picture and the log.
fn run(arguments: List<Text>) -> (u8, Text, List<Text>) {
  var stdout = FakeStdout.new(), log = FakeLog.new()
  env = FakeEnv { arguments, trusts_arguments: true }
  code = with Console = edit stdout, Log = edit log, Env = env { main() }
  (code, stdout.out.utf8_lossy(), log.lines)
}

test "each scene is drawn with a line for every particle" {
  scene = each(Scene.all)
  (code, svg, log) = run([scene.name, "40", "7"])
  expect code == 0 and svg.starts_with("<svg ")
  expect svg.count("L") == scene.setup().seeds.size + 40
  expect log[0].contains("attached 40,")
}

test "bad arguments get the usage" {
  (code, svg, log) =
    run(each(["snow"], ["frost", "-1"], ["frost", "9", "x"], ["frost", "9", "1", "1"]))
  expect code == 2 and svg.is_empty() and log[0].starts_with("usage:")
}
