// The summary's lines about risky stops.
import server/scenarios { CommandResult, run_command }
import ./samples { schedule_header }
import ./tool { run_quietly, with_tool }

test "a stop that couldn't be rounded is named, and the show isn't refused" with scenarios {
  dive = "round 0.5\nlimit 6.2\ndiver A sinks 6.1 rises 2\ncue v Dive\n"
  stdout = """
    Cue 1: Dive  v
      Plan: press to 6.15.
      Reached at 9.1 s.

    Reached 1 of 1 cue.
    Unrounded stop at 6.15 in cue 1: Dive

    """

  // Pressing to 3 and easing to 1.5 would do, but that's one more change.
  solo = "round 0.5\nlimit 10\ndiver A sinks 2.9 rises 2\ndiver B sinks 2.7 rises 1\ncue ^v Solo\n"
  with_tool(() => {
    expect run_quietly(dive) == CommandResult { stdout }
    expect run_command("--schedule", input: solo) == CommandResult {
      stdout: "{schedule_header}0.00,0.56,0,2.8,1\n",
      stderr: "Unrounded stop at 2.8 in cue 1: Solo\n",
    }
  })
}

test "a stop that's rounded onto a threshold is kept, and named" with scenarios {
  source = """
    round 0.5
    limit 10
    diver A sinks 4 rises 2
    diver B sinks 4.4 rises 1
    cue v^ Solo
    due 6
    """
  stdout = """
    Cue 1: Solo  v^
      Plan: press to 4.
      Starts at 0.0 s.
      Reached at 15.7 s, 9.76 s late.

    Reached 1 of 1 cue.
    Late for cue 1: Solo
    No margin at 4 in cue 1: Solo

    """
  with_tool(() => {
    expect run_quietly(source) == CommandResult { exit_code: 1, stdout }
  })
}

test "without rounding too, a stop that's on a threshold is named once" with scenarios {
  source = """
    limit 4
    diver A sinks 4 rises 0.001
    diver B sinks 4 rises 0.002
    cue vv Down
    cue v^ Half
    cue ^^ Up
    """
  stdout = """
    Cue 1: Down  vv
      Plan: press to 4.
      Reached at 16.8 s.

    Cue 2: Half  v^
      Plan: ease to 0.002.
      Reached at 33.6 s.

    Cue 3: Up  ^^
      Plan: ease to 0.
      Reached at 47.1 s.

    Reached 3 of 3 cues.
    No margin at 4 in cue 1: Down
    No margin at 0.002 in cue 2: Half

    """
  with_tool(() => { expect run_quietly(source) == CommandResult { stdout } })
}

test "the risky stops are named last, in order, and unrounded first" with scenarios {
  source = """
    round 0.5
    limit 6.1
    diver A sinks 6.1 rises 0
    diver B sinks 7 rises 1
    cue v^ Dive
    cue vv Both
    cue ^^ Up
    due 1
    """
  stdout = """
    Cue 1: Dive  v^
      Plan: press to 6.1.
      Reached at 18.1 s.

    Cue 2: Both  vv
      No plan: B sinks only above the tank's limit.

    Cue 3: Up  ^^
      Plan: ease to 0.
      Starts at 18.1 s.
      Reached at 36.2 s, 35.28 s late.

    Reached 2 of 3 cues.
    No plan for cue 2: Both
    Late for cue 3: Up
    Unrounded stop at 6.1 in cue 1: Dive
    No margin at 6.1 in cue 1: Dive
    No margin at 0 in cue 3: Up

    """
  with_tool(() => {
    expect run_quietly(source) == CommandResult { exit_code: 1, stdout }
  })
}
