import system { FakeLog, FakeStdout }

test "the demo answers its questions" {
  var stdout = FakeStdout.new()
  code = with Console = edit stdout, Log = FakeLog.new() { main() }
  expect code == 0
  expect stdout.out.utf8_lossy() == """
    The chart in week 4:
      1. Comet (120)
      2. Harbor (90)
      2. Tundra (90)
    Harbor's score never changed, but its rank did:
      number 1 from week 1
      number 2 from week 2
      number 3 from week 3
      number 2 from week 4
    Its longest stay in the top two was 3 weeks.
    In the top two for most of the season:
      Harbor, for 5 weeks
      Comet, for 5 weeks

    """
}
