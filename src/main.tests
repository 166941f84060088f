// These tests run the real main on a simulated machine.
import random
import server/scenarios { CommandResult, run_command, start_command }
import ./model {
  Level, Routine, crowded_cast, distances, gentlest_plan, rounded_plan, routines, sunk_after,
  warnings,
}
import ./scenes/samples { ann_and_bo, duet, punctual_show, rushed_show, schedule_header }
import ./scenes/tool { run_quietly, with_tool }

const duet_report = """
  Pressures are in kPa. The tank's limit is 10.

  lane  diver  sinks at  rises at
     1  Ann           4         3
     2  Bo          5.5         1

  Cue 1: Bo's solo  ^v
    Plan: press to 6, ease to 2.
    Reached at 8.3 s.

  Reached 1 of 1 cue.

  """

fn refusal(message: Str) -> CommandResult {
  CommandResult { exit_code: 2, stderr: "divers: {message}\n" }
}

test "a show comes from a file or standard input" with scenarios {
  with_tool(() => {
    expect run_command("duet --quiet") == CommandResult { stdout: duet_report }
    expect run_command("-q", input: duet) == CommandResult { stdout: duet_report }
  })
}

test "a schedule can't be quiet or live" with scenarios {
  with_tool(() => {
    run = run_command("duet --schedule {each("--quiet", "-q", "--live")}")
    expect run.exit_code == 2
      and run.stdout == ""
      and run.stderr.contains("--schedule can't be used")
  })
}

test "a step of 0 and a second round line are refused" with scenarios {
  with_tool(() => {
    expect run_command("--quiet", input: duet.replace("10\n", "10\nround 0\n")) == refusal(
      "line 2: a step is a number of kPa from 0.001 to 1000, with up to three decimal places"
    )
    expect run_command("--quiet", input: "round 0.5\n{duet}\nround 0.5\n")
      == refusal("line 6: the show already has a round line")
  })
}

fn read_pressure(kpa: Str) -> Int {
  ((kpa.to_float() else panic("not a pressure")) * 1000.0).round().to_int()
    else panic("not a pressure")
}

// Returns the pressures on a printed plan's line, in pascals, and checks the verb before each.
fn read_plan(line: Str, start: Int) -> List<Int> {
  if line == "  Plan: hold still." { return [] }
  var plan = List<Int>()
  for change in line.trim_prefix("  Plan: ").trim_suffix(".").split_text(", ") {
    (verb, some(kpa)) = change.cut_text(" to ") else panic("not a plan")
    goal = read_pressure(kpa)
    expect verb == if goal > (plan.last() else start) { "press" } else { "ease" }
    plan.push(goal)
  }

  plan
}

type FineStep = Int where 1 <= it <= 13

// The proofs begin with a Show and end with values. This goes from the text to the text.
test "the printed plans, the summary and the exit code are the model's" (
  levels: List<(Level, Level)>,
  first: (Level, Level),
  limit: Level,
  arrangements: List<u8>,
  rounding: FineStep?,
) with scenarios {
  var cast_levels: List<(Level, Level)> = [first]
  cast_levels.extend(levels)
  divers = crowded_cast(cast_levels, 1)
  cues = arrangements.first_items(6).map(bits => u64(Int(bits) % (1 << divers.size)))
  var source = "limit 0.{limit.zero_pad(3)}\n"
  for i, diver in divers {
    source.add(
      "diver D{i} sinks 0.{diver.sinks_at.zero_pad(3)} rises 0.{diver.rises_at.zero_pad(3)}\n"
    )
  }

  for i, wanted in cues {
    marks = List.filled_by(divers.size, lane => if (wanted >> lane) % 2 == 1 { "v" } else { "^" })
    source.add("cue {marks.join("")} Take {i}\n")
  }

  if rounding is some(step) { source.add("round 0.{step.zero_pad(3)}\n") }

  with_tool(() => {
    run = run_command("-q", input: source)
    paragraphs = run.stdout.split_text("\n\n").list()
    parts = paragraphs[2..]  // These follow the limit and the list of divers.
    expect parts.size == cues.size + 1
    var sunk: u64 = 0, pressure = 0, unrounded_pressure = 0, unplanned = List<Text>()
    var plans = List.filled(cues.size, List<Int>())
    for i, wanted in cues {
      lines = parts[i].lines()
      expect lines[0].starts_with("Cue {i + 1}: Take {i}  ")
      if distances(divers, limit, sunk).get(wanted) is some(fewest) {
        plan = read_plan(lines[1], pressure)
        expect plan.size == fewest and plan.all(goal => 0 <= goal <= limit)
        unrounded = gentlest_plan(divers, limit, unrounded_pressure, sunk, wanted)
        expect plan
          == if rounding is some(step) {
            rounded_plan(divers, limit, step, sunk, unrounded)
          } else {
            unrounded
          }

        expect sunk_after(divers, sunk, plan) == wanted and lines[2].starts_with("  Reached at ")
        (sunk, pressure) = (wanted, plan.last() else pressure)
        unrounded_pressure = unrounded.last() else unrounded_pressure
        plans[i] = plan
      } else {
        expect lines.size == 2 and lines[1].starts_with("  No plan: ")
        unplanned.push("No plan for cue {i + 1}: Take {i}\n")
      }
    }

    tally = "Reached {cues.size - unplanned.size} of {cues.size.with_noun("cue", "cues")}.\n"
    expect parts[cues.size] == tally + unplanned.join("") + warnings(show.parse(source), plans)
    expect run.stderr == "" and run.exit_code == if unplanned.is_empty() { 0 } else { 1 }
  })
}

// A cue's due time is drawn as tenths of a second to spare, so that many are a close call.
type Slack = Int where -3 <= it <= 6
data TimedCue { is_ann_down: Bool, is_bo_down: Bool, slack: Slack?, hold_tenths: u16? }

fn in_tenths(ticks: Int) -> Text { (F64(ticks / 5) / 10.0).to_fixed(1) }

fn in_hundredths(ticks: Int) -> Text { (F64(ticks) / 50.0).to_fixed(2) }

test "the times in the report and the schedule are the model's, and timing changes no plan" (
  ann: (Level, Level),
  bo: (Level, Level),
  drawn: List<TimedCue>,
  rounding: FineStep?,
) with scenarios {
  var cast = "limit 3\n"
  if rounding is some(step) { cast.add("round {F64(step * 70) / 1000.0}\n") }
  for i, diver in crowded_cast([ann, bo], 260) {
    cast.add(
      "diver D{i} sinks {F64(diver.sinks_at) / 1000.0} rises {F64(diver.rises_at) / 1000.0}\n"
    )
  }

  cues = drawn.first_items(8)
  cue_lines = cues.map(cue => "cue {mark(cue.is_ann_down)}{mark(cue.is_bo_down)} Take\n")
  untimed = cast + cue_lines.join("")

  var source = cast
  var times = List<Text>()
  var rows: Text = schedule_header
  var named = ""
  var now = 0
  var last_due = -5
  var plans = List.filled(cues.size, List<Int>())
  for i, routine in routines(show.parse(untimed)) {
    soonest = now + (routine?.ticks else 0)
    due = cues[i].slack.map(slack => max((soonest / 5 + slack) * 5, last_due + 5))
    hold = cues[i].hold_tenths.map(tenths => Int(tenths) * 5)
    last_due = due else last_due
    source.add(cue_lines[i])
    if due is some(time) { source.add("due {in_tenths(time)}\n") }
    if hold is some(length) { source.add("hold {in_tenths(length)}\n") }

    Routine { ticks, moves } = routine else {
      named.add("No plan for cue {i + 1}: Take\n")
      continue
    }

    var verdict = ""
    if due is some(time) {
      while now + ticks < time { now += 1 }
      times.push("  Starts at {in_tenths(now)} s.")
      verdict = if soonest > time {
        ", {in_hundredths(soonest - time)} s late"
      } else {
        ", on time"
      }

      if soonest > time { named.add("Late for cue {i + 1}: Take\n") }
    }

    for move in moves {
      plans[i].push(move.to)
      rows.add("{in_hundredths(now + move.start)},{in_hundredths(now + move.end)},")
      rows.add("{F64(move.from) / 1000.0},{F64(move.to) / 1000.0},{i + 1}\n")
    }

    times.push("  Reached at {in_tenths(now + ticks)} s{verdict}.")
    now += ticks + (hold else 0)
    if hold is not none { times.push("  Held until {in_tenths(now)} s.") }
  }

  exit_code = if named.is_empty() { 0 } else { 1 }
  named.add(warnings(show.parse(untimed), plans))
  with_tool(() => {
    expect run_command("--schedule", input: source)
      == CommandResult { exit_code, stdout: rows, stderr: named }
    run = run_command("-q", input: source)
    expect run.exit_code == exit_code and run.stdout.ends_with(".\n{named}")
    expect run.stdout.lines().filter(is_about_time).join("\n") == times.join("\n")
    expect without_times(run.stdout) == without_times(run_command("-q", input: untimed).stdout)
  })
}

test "the plans, the stills and the schedule have the pressures that the piston stops at" (
  seed: u64,
) with scenarios {
  var rng = random.new(seed)
  var source = "limit 3.{rng.below(1000)}\nround {F64(1 + rng.below(1200)) / 1000.0}\n"
  for i in 0..3 {
    source.add("diver D{i} sinks 2.{rng.below(100)} rises 0.{rng.below(100)}\n")
  }

  for _ in 0..5 {
    source.add("cue {List.filled_by(3, _ => mark(rng.below(2) == 1)).join("")} Take\n")
  }

  var stops = List<Int>()
  for routine in routines(show.parse(source)) {
    for move in (routine else continue).moves { stops.push(move.to) }
  }

  with_tool(() => {
    rows = run_command("--schedule", input: source).stdout.lines()
    expect rows[1..].map(row => read_pressure(row.split(',').list()[3])) == stops

    var planned = List<Int>(), posed = List<Int>()
    for line in run_command("", input: source).stdout.lines() {
      if line.starts_with("  Plan: ") { planned.extend(read_plan(line, planned.last() else 0)) }

      // A strip's last caption is its pose. Holding still has a strip too, but no stop.
      if line.ends_with(" kPa") and posed.size < planned.size {
        posed.push(read_pressure(line.words().list().last_items(2)[0]))
      }
    }

    expect planned == stops and posed == stops
  })
}

fn mark(is_down: Bool) -> Str {
  if is_down { "v" } else { "^" }
}

fn is_about_time(line: Str) -> Bool {
  ["  Starts at ", "  Reached at ", "  Held until "].any(words => line.starts_with(words))
}

fn without_times(printed: Str) -> Text {
  printed.lines()
    .filter(line => not is_about_time(line) and not line.starts_with("Late "))
    .join("\n")
}

test "a show that can't be read is refused before anything is printed" with scenarios {
  with_tool(() => {
    expect run_command("x") == refusal("\"x\": no such file or folder")
    expect run_command("", input: "") == refusal("the show needs a limit line")
    expect run_command("", input: "{duet}\ncue v Short")
      == refusal("line 5: a cue needs one mark for each diver above it")
    expect run_command(
      "--quiet",
      input: "{ann_and_bo}cue ^v Solo\ndue 20\ncue v^ Reply\ncue ^^ Bow\ndue 20\n",
    ) == refusal("line 8: a due time has to be later than every earlier one")
    expect run_command("--schedule", input: "{ann_and_bo}cue ^v Solo\nhold 2\ndue 20\nhold 3\n")
      == refusal("line 7: the cue already has a hold")
  })
}

test "a reader that goes away ends the tool with 141" with scenarios {
  with_tool(() => {
    process = start_command("duet")
    process.close_output()
    expect process.wait_for_exit(1m) == 141
  })
}
