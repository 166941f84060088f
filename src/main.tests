// Tests of the command itself: its options, its input and what it refuses. Each other subject
// that's tested through the whole tool has a file in scenes/.
import server/scenarios { CommandResult, run_command, start_command }
import ./scenes/samples { ann_and_bo, duet }
import ./scenes/tool { with_tool }
import ./show { many_divers }

const duet_report = """
  Pressures are in kPa. The tank's limit is 10.

  lane  diver  sinks at  rises at
     1  Ann           4         3
     2  Bo          5.5         1

  Cue 1: Bo's solo  ^v
    Plan: press to 6, ease to 2.
    Reached at 8.3 s.

  Reached 1 of 1 cue.

  """

fn refusal(message: Str) -> CommandResult {
  CommandResult { exit_code: 2, stderr: "divers: {message}\n" }
}

test "a show comes from a file or standard input" with scenarios {
  with_tool(() => {
    expect run_command("duet --quiet") == CommandResult { stdout: duet_report }
    expect run_command("-q", input: duet) == CommandResult { stdout: duet_report }
  })
}

test "a show that was saved on Windows is read, however it's spaced and spelled" with scenarios {
  source = "\u{feff}# Saved on Windows.\r\nlimit 1e1\r\n\r\ndiver Ann\tsinks 4.000 rises 3\r\n"
    + "diver Bo sinks 5.5 rises 1\r\n  cue ^v \t Bo's  solo #1\r\nhold 1.50"
  stdout = """
    Pressures are in kPa. The tank's limit is 10.

    lane  diver  sinks at  rises at
       1  Ann           4         3
       2  Bo          5.5         1

    Cue 1: Bo's solo #1  ^v
      Plan: press to 6, ease to 2.
      Reached at 8.3 s.
      Held until 9.8 s.

    Reached 1 of 1 cue.

    """
  with_tool(() => {
    scenarios.write_file("tonight.show", source)
    expect run_command("-q tonight.show") == CommandResult { stdout }
  })
}

test "a show may have no cues" with scenarios {
  stdout = """
    Pressures are in kPa. The tank's limit is 10.

    lane  diver  sinks at  rises at
       1  Ann           4         3

    Reached 0 of 0 cues.

    """
  with_tool(() => {
    expect run_command("--quiet", input: "limit 10\ndiver Ann sinks 4 rises 3\n")
      == CommandResult { stdout }
  })
}

test "a live show can't be quiet" with scenarios {
  with_tool(() => {
    run = run_command("duet --live --quiet")
    expect run.exit_code == 2 and run.stderr.contains("choose either --quiet or --live")
  })
}

test "a schedule can't be quiet or live" with scenarios {
  with_tool(() => {
    run = run_command("duet --schedule {each("--quiet", "-q", "--live")}")
    expect run.exit_code == 2
      and run.stdout == ""
      and run.stderr.contains("--schedule can't be used")
  })
}

test "a step of 0 and a second round line are refused" with scenarios {
  with_tool(() => {
    expect run_command("--quiet", input: duet.replace("10\n", "10\nround 0\n")) == refusal(
      "line 2: a step is a number of kPa from 0.001 to 1000, with up to three decimal places"
    )
    expect run_command("--quiet", input: "round 0.5\n{duet}\nround 0.5\n")
      == refusal("line 6: the show already has a round line")
  })
}

test "a name that differs only in case is refused, and so is a 65th diver" with scenarios {
  namesakes = "limit 10\ndiver Ann sinks 4 rises 3\ndiver ANN sinks 5 rises 1\ncue ^v Solo\n"
  with_tool(() => {
    expect run_command("", input: namesakes) == refusal("line 3: another diver has that name")
    expect run_command("--quiet", input: many_divers(65))
      == refusal("line 66: the tank holds at most 64 divers")
  })
}

test "a show that can't be read is refused before anything is printed" with scenarios {
  with_tool(() => {
    expect run_command("x") == refusal("\"x\": no such file or folder")
    expect run_command("", input: "") == refusal("the show needs a limit line")
    expect run_command("", input: "{duet}\ncue v Short")
      == refusal("line 5: a cue needs one mark for each diver above it")
    expect run_command(
      "--quiet",
      input: "{ann_and_bo}cue ^v Solo\ndue 20\ncue v^ Reply\ncue ^^ Bow\ndue 20\n",
    ) == refusal("line 8: a due time has to be later than every earlier one")
    expect run_command("--schedule", input: "{ann_and_bo}cue ^v Solo\nhold 2\ndue 20\nhold 3\n")
      == refusal("line 7: the cue already has a hold")
  })
}

test "a reader that goes away ends the tool with 141" with scenarios {
  with_tool(() => {
    process = start_command("duet")
    process.close_output()
    expect process.wait_for_exit(1m) == 141
  })
}
