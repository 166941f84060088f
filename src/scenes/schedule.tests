// What --schedule prints, on standard output and standard error.
import server/scenarios { CommandResult, run_command }
import ./samples { ann_and_bo, duet, punctual_show, rushed_show, schedule_header }
import ./tool { with_tool }

test "the schedule has a row for each pressure change" with scenarios {
  stdout = """
    start_s,end_s,from_kpa,to_kpa,cue
    11.68,12.88,0,6,1
    17.38,18.18,6,2,1
    37.80,38.10,2,0.5,2
    42.54,43.40,0.5,4.75,2
    48.50,49.16,4.75,1.5,3

    """
  with_tool(() => {
    scenarios.write_file("tonight.show", punctual_show)
    expect run_command("--schedule tonight.show") == CommandResult { stdout }
    expect run_command("--schedule duet").stdout
      == "{schedule_header}0.00,1.20,0,6,1\n5.70,6.50,6,2,1\n"
    expect run_command("--schedule", input: "{ann_and_bo}cue ^^ Still")
      == CommandResult { stdout: schedule_header }
  })
}

test "beside a schedule, cues that are late or have no plan are named on standard error"
    with scenarios {
  stdout = """
    start_s,end_s,from_kpa,to_kpa,cue
    5.74,6.64,0,4.5,1
    18.00,18.60,4.5,1.5,2
    26.50,26.70,1.5,0.5,4

    """
  stderr = "Late for cue 2: Limpet alone\nNo plan for cue 3: Manta alone\n"
  with_tool(() => {
    expect run_command("--schedule", input: rushed_show)
      == CommandResult { exit_code: 1, stdout, stderr }
  })
}
