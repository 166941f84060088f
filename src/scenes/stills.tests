// The strips of stills that are printed by default.
import server/scenarios { CommandResult, run_command }
import ./samples { duet }
import ./tool { with_tool }

test "the dance is printed between a cue's plan and its outcome" with scenarios {
  with_tool(() => {
    run = run_command("duet")
    expect run.exit_code == 0
    expect run.stdout.count("╰") == 8  // four frames for each of the two changes
    expect run.stdout.contains("ease to 2.\n\n    · ·   ━┳━")
    expect run.stdout.contains("8.3 s  2 kPa\n  Reached at 8.3 s.\n")
  })
}

test "stills show the show's clock, and a wait or a hold adds no strip" with scenarios {
  with_tool(() => {
    stills = run_command("", input: "{duet}\ndue 86400\nhold 60").stdout
    expect stills.count("╰") == 8 and stills.contains("Starts at 86391.6 s.\n\n    · ·   ━┳━")
    expect stills.contains(
      "86400.0 s  2 kPa\n  Reached at 86400.0 s, on time.\n  Held until 86460.0 s."
    )
  })
}

test "a cue that's held still gets one still, and a cue with no plan gets none" with scenarios {
  source = """
    limit 6
    diver Ann sinks 4 rises 3
    diver Bo sinks 6.5 rises 1
    cue ^^ Lights up
    cue v^ Dive
    due 8
    hold 2
    cue vv Both
    cue ^^ Bow
    """
  stdout = """
    Pressures are in kPa. The tank's limit is 6.

    lane  diver  sinks at  rises at
       1  Ann           4         3
       2  Bo          6.5         1

    Cue 1: Lights up  ^^
      Plan: hold still.

        * *   ━┳━
      │~O~O~│━┻━│
      │     │   │
      │     │   │
      │     │   │
      │     │   │
      │         │
      ╰─────────╯
        1 2
      0.3 s  0 kPa
      Reached at 0.3 s.

    Cue 2: Dive  v^
      Plan: press to 5.
      Starts at 5.1 s.

        · *   ━┳━           · *   ━┳━           · *   ━┳━           * *   ━┳━
      │~~~O~│ ┃ │         │~~~O~│ ┃ │         │~~~O~│ ┃ │         │~~~O~│ ┃ │
      │ :   │ ┃ │         │     │ ┃ │         │     │ ┃ │         │     │ ┃ │
      │ o   │ ┃ │         │ :   │ ┃ │         │     │ ┃ │         │     │ ┃ │
      │     │━┻━│         │ o   │━┻━│         │ :   │━┻━│         │     │━┻━│
      │     │   │         │     │   │         │ o   │   │         │     │   │
      │         │         │         │         │         │         │ o       │
      ╰─────────╯         ╰─────────╯         ╰─────────╯         ╰─────────╯
        1 2                 1 2                 1 2                 1 2
      6.8 s  5 kPa        7.2 s  5 kPa        7.4 s  5 kPa        8.0 s  5 kPa
      Reached at 8.0 s, on time.
      Held until 10.0 s.

    Cue 3: Both  vv
      No plan: Bo sinks only above the tank's limit.

    Cue 4: Bow  ^^
      Plan: ease to 1.5.

        · *   ━┳━           · *   ━┳━           · *   ━┳━           * *   ━┳━
      │~~~O~│ ┃ │         │~~~O~│ ┃ │         │~~~O~│ ┃ │         │~O~O~│ ┃ │
      │     │━┻━│         │     │━┻━│         │ O   │━┻━│         │     │━┻━│
      │     │   │         │ O   │   │         │ :   │   │         │     │   │
      │ O   │   │         │ :   │   │         │     │   │         │     │   │
      │ :   │   │         │     │   │         │     │   │         │     │   │
      │         │         │         │         │         │         │         │
      ╰─────────╯         ╰─────────╯         ╰─────────╯         ╰─────────╯
        1 2                 1 2                 1 2                 1 2
      11.1 s  1.5 kPa     11.4 s  1.5 kPa     11.6 s  1.5 kPa     12.1 s  1.5 kPa
      Reached at 12.1 s.

    Reached 3 of 4 cues.
    No plan for cue 3: Both

    """
  with_tool(() => {
    expect run_command("", input: source) == CommandResult { exit_code: 1, stdout }
  })
}
