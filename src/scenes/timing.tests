// Due times and holds, as the report tells of them.
import server/scenarios { CommandResult, run_command }
import ./samples { ann_and_bo, punctual_show, rushed_show }
import ./tool { run_quietly, with_tool }

test "a hold puts off the next cue, and even a day's takes no time to print" with scenarios {
  source = "{ann_and_bo}cue ^v Solo\nhold 5\ncue v^ Reply\nhold 86400\ncue ^^ Bow\nhold 0\n"
  stdout = """
    Cue 1: Solo  ^v
      Plan: press to 6, ease to 2.
      Reached at 8.3 s.
      Held until 13.3 s.

    Cue 2: Reply  v^
      Plan: ease to 0.5, press to 4.75.
      Reached at 21.0 s.
      Held until 86421.0 s.

    Cue 3: Bow  ^^
      Plan: ease to 1.5.
      Reached at 86423.1 s.
      Held until 86423.1 s.

    Reached 3 of 3 cues.

    """
  with_tool(() => {
    start = Clock.monotonic()
    expect run_quietly(source) == CommandResult { stdout }
    expect run_command("", input: source).stdout.contains("86423.1 s  1.5 kPa\n  Reached at ")
    expect Clock.monotonic() - start < 1s
  })
}

test "a cue waits, so as to be reached at its due time" with scenarios {
  stdout = """
    Cue 1: Solo  ^v
      Plan: press to 6, ease to 2.
      Starts at 11.6 s.
      Reached at 20.0 s, on time.
      Held until 24.5 s.

    Cue 2: Reply  v^
      Plan: ease to 0.5, press to 4.75.
      Starts at 37.8 s.
      Reached at 45.5 s, on time.
      Held until 48.5 s.

    Cue 3: Bow  ^^
      Plan: ease to 1.5.
      Reached at 50.6 s.

    Reached 3 of 3 cues.

    """
  with_tool(() => {
    expect run_quietly(punctual_show) == CommandResult { stdout }
  })
}

test "a late cue is named, and a cue with no plan takes no time" with scenarios {
  stdout = """
    Cue 1: Duet  vv
      Plan: press to 4.5.
      Starts at 5.7 s.
      Reached at 10.0 s, on time.
      Held until 18.0 s.

    Cue 2: Limpet alone  v^
      Plan: ease to 1.5.
      Starts at 18.0 s.
      Reached at 21.9 s, 1.92 s late.
      Held until 23.9 s.

    Cue 3: Manta alone  ^v
      No plan: Manta can't sink without Limpet, and Limpet can't rise without Manta.

    Cue 4: Bow  ^^
      Plan: ease to 0.5.
      Starts at 26.5 s.
      Reached at 30.0 s, on time.

    Reached 3 of 4 cues.
    Late for cue 2: Limpet alone
    No plan for cue 3: Manta alone

    """
  with_tool(() => {
    expect run_quietly(rushed_show) == CommandResult { exit_code: 1, stdout }
  })
}

test "holding still is timed like any plan" with scenarios {
  cues = "cue ^^ Lights up\ndue 0.3\ncue ^^ Welcome\ndue 5\nhold 2\ncue ^^ Safety talk\ndue 7\n"
  stdout = """
    Cue 1: Lights up  ^^
      Plan: hold still.
      Starts at 0.0 s.
      Reached at 0.3 s, 0.02 s late.

    Cue 2: Welcome  ^^
      Plan: hold still.
      Starts at 5.0 s.
      Reached at 5.0 s, on time.
      Held until 7.0 s.

    Cue 3: Safety talk  ^^
      Plan: hold still.
      Starts at 7.0 s.
      Reached at 7.0 s, on time.

    Reached 3 of 3 cues.
    Late for cue 1: Lights up

    """
  with_tool(() => {
    expect run_quietly(ann_and_bo + cues) == CommandResult { exit_code: 1, stdout }
  })
}
