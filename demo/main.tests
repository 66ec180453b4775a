import system { FakeEnv, FakeLog, FakeStdout }

// Returns the exit code, the picture and the log.
fn run(arguments: List<Text>) -> (u8, Text, List<Text>) {
  var stdout = FakeStdout.new(), log = FakeLog.new()
  env = FakeEnv { arguments, trusts_arguments: true }
  code = with Console = edit stdout, Log = edit log, Env = env { main() }
  (code, stdout.out.utf8_lossy(), log.lines)
}

test "each scene is drawn with a line for every particle" {
  scene = each(Scene.all)
  (code, svg, log) = run([scene.name, "40", "7"])
  expect code == 0 and svg.starts_with("<svg ")
  expect svg.count("L") == scene.setup().seeds.size + 40
  expect log[0].contains("attached 40,")
}

test "bad arguments get the usage" {
  (code, svg, log) =
    run(each(["snow"], ["frost", "-1"], ["frost", "9", "x"], ["frost", "9", "1", "1"]))
  expect code == 2 and svg.is_empty() and log[0].starts_with("usage:")
}

// Each line of the picture, as the x and y of one end and then of the other.
fn lines_in(svg: Str) -> List<List<Int>> {
  strokes = svg.split_in(ascii_set("M'\"")).filter(part => part.contains("L"))
  strokes.map(stroke => stroke.replace("L", " ").words().filter_map(word => word.to_int()))
}

test "the sill grows until it runs out of room, and no line crosses it from seam to seam" {
  set_time_limit(120s)
  (code, svg, log) = run(["sill", "1000000"])
  expect code == 0 and log[0].starts_with("stopped early: \"ran out of room")

  lines = lines_in(svg)
  expect lines.size == svg.count("L") and lines.any(line => not 0 <= line[0] <= 799)
  expect lines.all(line => (line[0] - line[2]).abs() + (line[1] - line[3]).abs() <= 1)
}
