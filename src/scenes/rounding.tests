// What a round line does to the plans, the times and the pictures.
import server/scenarios { CommandResult, run_command }
import ./samples { ann_and_bo, duet, punctual_show }
import ./tool { run_quietly, with_tool }

const trio = """
  limit 12
  diver Anchovy sinks 7.13 rises 4.92
  diver Blenny sinks 8.06 rises 3.87
  diver Cuttle sinks 9.21 rises 2.64
  cue v^^ Ebb
  cue ^v^ Solo
  cue vvv The bow
  cue ^^^ Curtain call

  """

test "the plans have the rounded stops, and the list of divers isn't rounded" with scenarios {
  stdout = """
    Pressures are in kPa. The tank's limit is 12.

    lane  diver    sinks at  rises at
       1  Anchovy      7.13      4.92
       2  Blenny       8.06      3.87
       3  Cuttle       9.21      2.64

    Cue 1: Ebb  v^^
      Plan: press to 7.6.
      Reached at 5.1 s.

    Cue 2: Solo  ^v^
      Plan: press to 8.6, ease to 4.4.
      Reached at 14.0 s.

    Cue 3: The bow  vvv
      Plan: press to 9.7.
      Reached at 20.2 s.

    Cue 4: Curtain call  ^^^
      Plan: ease to 1.3.
      Reached at 25.5 s.

    Reached 4 of 4 cues.

    """
  with_tool(() => {
    expect run_command("--quiet", input: "round 0.1\n{trio}") == CommandResult { stdout }
  })
}

test "the schedule has the rounded stops, and their times" with scenarios {
  stdout = """
    start_s,end_s,from_kpa,to_kpa,cue
    0.00,1.50,0,7.5,1
    5.46,5.66,7.5,8.5,2
    10.32,11.12,8.5,4.5,2
    14.86,15.86,4.5,9.5,3
    21.90,23.50,9.5,1.5,4

    """
  with_tool(() => {
    scenarios.write_file("tonight.show", trio.replace("cue v^^", "round 0.5\ncue v^^"))
    expect run_command("--schedule tonight.show") == CommandResult { stdout }
  })
}

test "rounding to a pascal changes nothing" with scenarios {
  stdout = """
    start_s,end_s,from_kpa,to_kpa,cue
    0.00,1.52,0,7.595,1
    5.16,5.38,7.595,8.635,2
    9.62,10.48,8.635,4.395,2
    13.92,15.00,4.395,9.71,3
    20.16,21.84,9.71,1.32,4

    """
  with_tool(() => {
    expect run_command("--schedule", input: "round 0.001\n{trio}") == CommandResult { stdout }
    view = each("", "--quiet", "--schedule", "--live")
    expect run_command(view, input: "round 0.001\n{trio}") == run_command(view, input: trio)
  })
}

test "a due cue starts in time for its rounded stops" with scenarios {
  stdout = """
    start_s,end_s,from_kpa,to_kpa,cue
    11.68,12.88,0,6,1
    17.38,18.18,6,2,1
    37.74,38.04,2,0.5,2
    42.48,43.32,0.5,4.7,2
    48.50,49.14,4.7,1.5,3

    """
  with_tool(() => {
    expect run_command("--schedule", input: "round 0.1\n{punctual_show}")
      == CommandResult { stdout }
  })
}

test "a round line applies to the cues above it" with scenarios {
  cues = "cue ^v Solo\ncue ^v Encore\ncue v^ Reply\nround 0.3\ndue 30\nhold 2\n"
  stdout = """
    Cue 1: Solo  ^v
      Plan: press to 6, ease to 2.1.
      Reached at 8.4 s.

    Cue 2: Encore  ^v
      Plan: hold still.
      Reached at 8.4 s.

    Cue 3: Reply  v^
      Plan: ease to 0.6, press to 4.8.
      Starts at 22.0 s.
      Reached at 30.0 s, on time.
      Held until 32.0 s.

    Reached 3 of 3 cues.

    """
  with_tool(() => {
    expect run_quietly(ann_and_bo + cues) == CommandResult { stdout }
  })
}

test "a cue is as late as its rounded stops make it, and the limit isn't rounded" with scenarios {
  source = """
    limit 6.05
    round 0.25
    diver Limpet sinks 3.12 rises 1.04
    diver Manta sinks 4.37 rises 2.21
    cue vv Duet
    due 10
    hold 8
    cue v^ Limpet alone
    due 20
    cue ^v Manta alone
    cue ^^ Bow
    """
  stdout = """
    Pressures are in kPa. The tank's limit is 6.05.

    lane  diver   sinks at  rises at
       1  Limpet      3.12      1.04
       2  Manta       4.37      2.21

    Cue 1: Duet  vv
      Plan: press to 4.75.
      Starts at 5.2 s.
      Reached at 10.0 s, on time.
      Held until 18.0 s.

    Cue 2: Limpet alone  v^
      Plan: ease to 1.5.
      Starts at 18.0 s.
      Reached at 21.6 s, 1.62 s late.

    Cue 3: Manta alone  ^v
      No plan: Manta can't sink without Limpet, and Limpet can't rise without Manta.

    Cue 4: Bow  ^^
      Plan: ease to 0.5.
      Reached at 25.0 s.

    Reached 3 of 4 cues.
    Late for cue 2: Limpet alone
    No plan for cue 3: Manta alone

    """
  with_tool(() => {
    expect run_command("--quiet", input: source) == CommandResult { exit_code: 1, stdout }
  })
}

test "the stills and a live show have the rounded stops" with scenarios {
  with_tool(() => {
    shown = run_command(each("", "--live"), input: "{duet}\nround 0.3").stdout
    expect shown.contains("Plan: press to 6, ease to 2.1.\n")
    expect shown.replace("\u{1b}[?7h", "").contains("8.4 s  2.1 kPa\n  Reached at 8.4 s.\n")
  })
}

test "rounding neither passes the limit nor loses a cue" with scenarios {
  // The unrounded stops are 5.7, 3.2 and 2.05.
  source = """
    limit 5.9
    round 1
    diver Ann sinks 4 rises 3.3
    diver Bo sinks 5.5 rises 3.1
    diver Cy sinks 4.5 rises 1
    cue ^vv Duet
    cue ^^v Solo
    """
  with_tool(() => {
    run = run_quietly(source)
    expect run.exit_code == 0 and run.stdout.contains("Plan: press to 5.7, ease to 3.2.")
    expect run.stdout.contains("Plan: ease to 2.\n")
  })
}

test "a stop goes to the multiple on its other side, if the nearest would lose the cue"
    with scenarios {
  source = "round 1.5\nlimit 10\ndiver A sinks 4.6 rises 1\ncue v Dive\ncue ^ Up\n"
  stdout = """
    start_s,end_s,from_kpa,to_kpa,cue
    0.00,1.20,0,6,1
    3.96,5.16,6,0,2

    """
  with_tool(() => {
    expect run_command("--schedule", input: source) == CommandResult { stdout }
  })
}
