import system { FakeLog, FakeStdout }

test "the demo ends with the team's seven compromises" {
  var stdout = FakeStdout.new()
  code = with Console = edit stdout, Log = FakeLog.new() { main() }
  expect code == 0
  expect stdout.out.utf8_lossy().ends_with("""
    Complete after 22 requests:
    cost weeks risk
      75    21    10  build the engine, build the app, spot-check
      90    25     5  build the engine, build the app, test it all
      95    21     9  build the engine, rush the app, test it all
     125    11     8  buy the engine, build the app, spot-check
     130     7    12  buy the engine, rush the app, spot-check
     140    15     3  buy the engine, build the app, test it all
     145    11     7  buy the engine, rush the app, test it all

    """)
}
