// The strips of stills that are printed by default.
import server/scenarios { run_command }
import ./samples { duet }
import ./tool { with_tool }

test "the dance is printed between a cue's plan and its outcome" with scenarios {
  with_tool(() => {
    run = run_command("duet")
    expect run.exit_code == 0
    expect run.stdout.count("╰") == 8  // four frames for each of the two changes
    expect run.stdout.contains("ease to 2.\n\n    · ·   ━┳━")
    expect run.stdout.contains("8.3 s  2 kPa\n  Reached at 8.3 s.\n")
  })
}

test "stills show the show's clock, and a wait or a hold adds no strip" with scenarios {
  with_tool(() => {
    stills = run_command("", input: "{duet}\ndue 86400\nhold 60").stdout
    expect stills.count("╰") == 8 and stills.contains("Starts at 86391.6 s.\n\n    · ·   ━┳━")
    expect stills.contains(
      "86400.0 s  2 kPa\n  Reached at 86400.0 s, on time.\n  Held until 86460.0 s."
    )
  })
}
