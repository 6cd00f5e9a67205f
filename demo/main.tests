import system { FakeLog, FakeStdout }

test "the demo's replay gives the same map and area" {
  var stdout = FakeStdout.new()
  code = with Console = edit stdout, Log = FakeLog.new() { main() }
  expect code == 0
  expect stdout.out.ends_with(
    "A replay gives the same map: true\nThe total area is unchanged: true\n"
  )
}
