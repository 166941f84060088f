// Holds the times that are printed for generated shows to a plain clock.
import server/scenarios { CommandResult, run_command }
import ../model { Level, Routine, crowded_cast, routines }
import ../seconds { Ticks }
import ../show { Cue }
import ./samples { schedule_header }
import ./script { FineStep, Script, cues_for, in_tenths }
import ./tool { with_tool }

// A cue's due time is drawn as tenths of a second to spare, so that many are a close call.
type Slack = Int where -3 <= it <= 6
data DrawnCue { is_ann_down: Bool, is_bo_down: Bool, slack: Slack?, hold_tenths: u16? }

test "the times in the report and the schedule are the model's, and timing changes no plan" (
  ann: (Level, Level),
  bo: (Level, Level),
  drawn: List<DrawnCue>,
  fine_step: FineStep?,
) with scenarios {
  divers = crowded_cast([ann, bo], 260)
  cues = cues_for(divers, drawn.first_items(8).map(cue => cue.arrangement()))
  untimed = Script { limit: 3000, divers, cues, step: fine_step.map(step => step * 70) }
  tonight = show.parse(untimed.source())
  danced = routines(tonight)
  timed = Script { ..untimed, cues: with_times(cues, drawn, danced) }

  Timeline { times, rows, named } = timeline(timed.cues, danced)
  exit_code = if named.is_empty() { 0 } else { 1 }
  concerns = named + model.warnings(tonight, danced.map(routine => routine?.stops()))

  with_tool(() => {
    expect run_command("--schedule", input: timed.source())
      == CommandResult { exit_code, stdout: schedule_header + rows, stderr: concerns }
    run = run_command("-q", input: timed.source())
    expect run.exit_code == exit_code and run.stdout.ends_with(".\n{concerns}")
    expect run.stdout.lines().filter(is_about_time).join("\n") == times.join("\n")
    expect without_times(run.stdout)
      == without_times(run_command("-q", input: untimed.source()).stdout)
  })
}

fn DrawnCue.arrangement(self) -> u8 {
  (if @is_ann_down { 1 } else { 0 }) + if @is_bo_down { 2 } else { 0 }
}

// Gives each cue its drawn hold, and a due time that's its slack after the soonest it could be
// reached.
fn with_times(cues: [Cue], drawn: [DrawnCue], danced: [Routine?]) -> List<Cue> {
  var timed = List<Cue>(), now = 0, last_due = -5
  for i, cue in cues {
    soonest = now + (danced[i]?.ticks else 0)
    due = drawn[i].slack.map(slack => Ticks(max((soonest / 5 + slack) * 5, last_due + 5)))
    hold = drawn[i].hold_tenths.map(tenths => Ticks(Int(tenths) * 5))
    timed.push(Cue { ..cue, due, hold })
    last_due = due else last_due
    if danced[i] is not none { now = max(soonest, due else 0) + (hold else 0) }
  }

  timed
}

data Timeline {
  times: List<Text>,  // the report's lines that give a time
  rows: Text,         // the schedule's rows
  named: Text,        // the summary's lines for the cues that are late or have no plan
}

fn timeline(cues: [Cue], danced: [Routine?]) -> Timeline {
  var times = List<Text>(), rows = "", named = "", now = 0
  for i, cue in cues {
    Routine { ticks, moves } = danced[i] else {
      named.add("No plan for cue {i + 1}: {cue.name}\n")
      continue
    }

    var verdict = ""
    if cue.due is some(due) {
      while now + ticks < due { now += 1 }
      times.push("  Starts at {in_tenths(now)} s.")
      lateness = now + ticks - due
      verdict = if lateness > 0 { ", {in_hundredths(lateness)} s late" } else { ", on time" }
      if lateness > 0 { named.add("Late for cue {i + 1}: {cue.name}\n") }
    }

    for move in moves {
      rows.add("{in_hundredths(now + move.start)},{in_hundredths(now + move.end)},")
      rows.add("{F64(move.from) / 1000.0},{F64(move.to) / 1000.0},{i + 1}\n")
    }

    times.push("  Reached at {in_tenths(now + ticks)} s{verdict}.")
    now += ticks + (cue.hold else 0)
    if cue.hold is not none { times.push("  Held until {in_tenths(now)} s.") }
  }

  Timeline { times, rows, named }
}

fn in_hundredths(ticks: Int) -> Text { (F64(ticks) / 50.0).to_fixed(2) }

fn is_about_time(line: Str) -> Bool {
  ["  Starts at ", "  Reached at ", "  Held until "].any(words => line.starts_with(words))
}

fn without_times(printed: Str) -> Text {
  printed.lines()
    .filter(line => not is_about_time(line) and not line.starts_with("Late "))
    .join("\n")
}
