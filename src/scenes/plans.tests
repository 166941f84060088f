// Which cues get a plan, and where the piston stops before any rounding.
import server/scenarios { CommandResult, run_command }
import ./tool { run_quietly, with_tool }

test "cues with no plan are named, and the show goes on" with scenarios {
  tangle = """
    limit 6
    diver Ann sinks 3 rises 1
    diver Bo sinks 4 rises 2
    diver Cy sinks 6.001 rises 0
    cue ^v^ Bo alone
    cue ^^^ Rest
    cue vvv All down
    """
  expected = """
    Cue 1: Bo alone  ^v^
      No plan: Bo can't sink without Ann, and Ann can't rise without Bo.

    Cue 2: Rest  ^^^
      Plan: hold still.
      Reached at 0.3 s.

    Cue 3: All down  vvv
      No plan: Cy sinks only above the tank's limit.

    Reached 1 of 3 cues.
    No plan for cue 1: Bo alone
    No plan for cue 3: All down

    """
  with_tool(() => {
    run = run_command("-q", input: tangle)
    expect run.exit_code == 1 and run.stderr == "" and run.stdout.ends_with(expected)
  })
}

test "a stop isn't crowded by where a floating diver would rise" with scenarios {
  source = "limit 10\ndiver A sinks 4 rises 3\ndiver B sinks 8 rises 4.01\ncue v^ Solo\ndue 6\n"
  stdout = """
    Cue 1: Solo  v^
      Plan: press to 6.
      Starts at 3.5 s.
      Reached at 6.0 s, on time.

    Reached 1 of 1 cue.

    """
  with_tool(() => { expect run_quietly(source) == CommandResult { stdout } })
}

test "each stop goes by where the divers are by then" with scenarios {
  source = """
    limit 12
    diver A sinks 7 rises 5
    diver B sinks 7.01 rises 4.99
    diver C sinks 9 rises 3
    cue ^v^ One
    cue vv^ Two
    cue vvv Three
    cue ^^v Four
    cue v^v Five
    cue ^^v Six
    """
  stdout = """
    start_s,end_s,from_kpa,to_kpa,cue
    0.00,1.62,0,8.005,1
    4.16,4.78,8.005,4.995,1
    15.14,15.76,4.995,8,2
    18.28,18.58,8,9.5,3
    23.60,24.72,9.5,3.995,4
    27.22,27.84,3.995,7.005,5
    38.22,38.84,7.005,4,6

    """
  with_tool(() => {
    expect run_command("--schedule", input: source) == CommandResult { stdout }
  })
}

test "a stop may be where a sunken diver sinks, or 0.5 kPa past the highest such" with scenarios {
  source = """
    limit 30
    diver A sinks 4 rises 3
    diver B sinks 6 rises 2
    diver C sinks 8 rises 1
    cue ^v^ One
    cue vv^ Two
    cue ^vv Three
    cue vvv Four
    """
  stdout = """
    Cue 1: One  ^v^
      Plan: press to 7, ease to 2.5.
      Reached at 8.1 s.

    Cue 2: Two  vv^
      Plan: press to 6.
      Reached at 10.1 s.

    Cue 3: Three  ^vv
      Plan: press to 8.5, ease to 2.5.
      Reached at 19.5 s.

    Cue 4: Four  vvv
      Plan: press to 8.5.
      Reached at 21.3 s.

    Reached 4 of 4 cues.

    """
  with_tool(() => { expect run_quietly(source) == CommandResult { stdout } })
}

test "divers that move together keep their margin, even a pascal apart" with scenarios {
  source = """
    limit 10
    diver A sinks 4 rises 3
    diver B sinks 4.001 rises 3.001
    cue vv Down
    cue ^^ Up
    """
  stdout = """
    Pressures are in kPa. The tank's limit is 10.

    lane  diver  sinks at  rises at
       1  A             4         3
       2  B         4.001     3.001

    Cue 1: Down  vv
      Plan: press to 4.501.
      Reached at 3.4 s.

    Cue 2: Up  ^^
      Plan: ease to 1.5.
      Reached at 5.5 s.

    Reached 2 of 2 cues.

    """
  with_tool(() => {
    expect run_command("--quiet", input: source) == CommandResult { stdout }
  })
}
