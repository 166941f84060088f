// The proofs begin with a Show and end with values. These go from a show's text to its printed
// plans.
import random
import server/scenarios { run_command }
import ../model { Level, cast_of, crowded_cast, distances, routines, sunk_after }
import ../show { Show }
import ./script { FineStep, Script, cues_for }
import ./tool { run_quietly, with_tool }

test "the printed plans, the summary and the exit code are the model's" (
  levels: List<(Level, Level)>,
  first: (Level, Level),
  limit: Level,
  arrangements: List<u8>,
  step: FineStep?,
) with scenarios {
  divers = crowded_cast([first] + levels, 1)
  cues = cues_for(divers, arrangements.first_items(6))
  source = Script { limit, divers, cues, step }.source()
  tonight = Show { limit, divers, cues, step: step else 1 }
  plans = model.plans(tonight)

  with_tool(() => {
    run = run_quietly(source)
    paragraphs = run.stdout.split_text("\n\n").list()
    printed = read_cues(paragraphs[..paragraphs.size - 1])
    expect_shortest(tonight, printed)
    expect printed == plans and paragraphs[cues.size] == summary_for(tonight, plans)
    expect run.stderr == "" and run.exit_code == if plans.has(none) { 1 } else { 0 }
  })
}

test "the plans, the stills and the schedule have the pressures that the piston stops at" (
  seed: u64,
) with scenarios {
  source = random_trio(seed).source()
  stops = routines(show.parse(source)).flat_map(routine => routine?.stops() else [])

  with_tool(() => {
    rows = run_command("--schedule", input: source).stdout.lines()
    expect rows[1..].map(row => read_pressure(row.split(',').list()[3])) == stops

    var planned = List<Int>(), pictured = List<Int>()
    for line in run_command("", input: source).stdout.lines() {
      if line.starts_with("  Plan: ") { planned.extend(read_plan(line, planned.last() else 0)) }

      // A strip's last caption has its stop. Holding still has a strip too, but no stop.
      if line.ends_with(" kPa") and pictured.size < planned.size {
        pictured.push(read_pressure(line.words().list().last_items(2)[0]))
      }
    }

    expect planned == stops and pictured == stops
  })
}

// Five cues for three divers, with a step of up to 1.2 kPa.
fn random_trio(seed: u64) -> Script {
  var rng = random.new(seed)
  divers = cast_of(List.filled_by(3, _ => (2000 + 10 * rng.below(100), 10 * rng.below(100))))
  cues = cues_for(divers, List.filled_by(5, _ => u8(rng.below(8))))
  Script { limit: 3000 + rng.below(1000), divers, cues, step: 1 + rng.below(1200) }
}

// However its stops were chosen and rounded, each plan has to reach its cue in the fewest changes.
fn expect_shortest(tonight: Show, plans: [List<Int>?]) {
  expect plans.size == tonight.cues.size
  var sunk: u64 = 0
  for i, cue in tonight.cues {
    expect plans[i]?.size == distances(tonight.divers, tonight.limit, sunk).get(cue.sunk)
    plan = plans[i] else continue
    expect plan.all(stop => 0 <= stop <= tonight.limit)
    expect sunk_after(tonight.divers, sunk, plan) == cue.sunk
    sunk = cue.sunk
  }
}

fn summary_for(tonight: Show, plans: [List<Int>?]) -> Text {
  reached = plans.count(plan => plan is not none)
  var text = "Reached {reached} of {plans.size.with_noun("cue", "cues")}.\n"
  for i, plan in plans {
    if plan is none { text.add("No plan for cue {i + 1}: Take {i}\n") }
  }

  text + model.warnings(tonight, plans)
}

// Returns the plan in each cue's paragraph, or none if it has no plan, and checks the other lines.
fn read_cues(paragraphs: [Str]) -> List<List<Int>?> {
  var plans = List<List<Int>?>(), pressure = 0
  for i, paragraph in paragraphs {
    lines = paragraph.lines()
    expect lines[0].starts_with("Cue {i + 1}: Take {i}  ")
    if lines[1].starts_with("  No plan: ") {
      expect lines.size == 2
      plans.push(none)
    } else {
      expect lines[2].starts_with("  Reached at ")
      plan = read_plan(lines[1], pressure)
      pressure = plan.last() else pressure
      plans.push(plan)
    }
  }

  plans
}

fn read_pressure(kpa: Str) -> Int {
  ((kpa.to_float() else panic("not a pressure")) * 1000.0).round().to_int()
    else panic("not a pressure")
}

// Returns the pressures on a printed plan's line, in pascals, and checks the verb before each.
fn read_plan(line: Str, start: Int) -> List<Int> {
  if line == "  Plan: hold still." { return [] }
  var plan = List<Int>()
  for change in line.trim_prefix("  Plan: ").trim_suffix(".").split_text(", ") {
    (verb, some(kpa)) = change.cut_text(" to ") else panic("not a plan")
    stop = read_pressure(kpa)
    expect verb == if stop > (plan.last() else start) { "press" } else { "ease" }
    plan.push(stop)
  }

  plan
}
