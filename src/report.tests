test "a missed cue is named, and isn't counted as reached" {
  solo = show.parse("limit 5\ndiver Ann sinks 4 rises 3\ncue v Dive")
  tank = Tank(solo.divers, solo.limit)
  expect commentary(solo, :ends(0, :missed), tank) == "  Missed: the tank shows ^.\n"
  expect summary(solo, [:missed], []) == "\nReached 0 of 1 cue.\nMissed cue 1: Dive\n"
}
