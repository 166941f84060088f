// These tests run the real main on a simulated machine.
import server/scenarios { CommandResult, run_command, start_command }

const duet = """
  limit 10
  diver Ann sinks 4 rises 3
  diver Bo sinks 5.5 rises 1
  cue ^v Bo's solo
  """

const duet_cast = """
  Pressures are in kPa. The tank's limit is 10.

  lane  diver  sinks at  rises at
     1  Ann           4         3
     2  Bo          5.5         1

  """

fn with_tool(scene: fn()) {
  scenarios.run(main, autostart: false, files: [("duet", duet)], scene)
}

fn refusal(message: Str) -> CommandResult {
  CommandResult { exit_code: 2, stderr: "divers: {message}\n" }
}

test "a show comes from a file or standard input" with scenarios {
  with_tool(() => {
    expect run_command("duet") == CommandResult { stdout: duet_cast }
    expect run_command("", input: duet) == CommandResult { stdout: duet_cast }
  })
}

test "a show that can't be read is refused before anything is printed" with scenarios {
  with_tool(() => {
    expect run_command("x") == refusal("\"x\": no such file or folder")
    expect run_command("", input: "") == refusal("the show needs a limit line")
    expect run_command("", input: "{duet}\ncue v Short")
      == refusal("line 5: a cue needs one mark for each diver above it")
  })
}

test "a reader that goes away ends the tool with 141" with scenarios {
  with_tool(() => {
    process = start_command("duet")
    process.close_output()
    expect process.wait_for_exit(1m) == 141
  })
}
