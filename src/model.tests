// The spec's rules in the slow and obvious way, for the tests to compare the program with.
import ./dance
import ./mask { Mask }
import ./show { Cast, Diver, Show }

pub fn cast_of(thresholds: [(Int, Int)]) -> Cast {
  thresholds.map(((sinks_at, rises_at)) => Diver { name: "{sinks_at}", sinks_at, rises_at })
}

// Each diver sinks later and rises later than the one before, so every arrangement can be reached.
pub fn nested_cast(count: Int) -> Cast {
  cast_of(List.filled_by(count, i => (10_000 + 100 * i, 9000 - 100 * i)))
}

// Thresholds from a narrow range, so that they often tie, touch or lie beyond the limit.
pub type Level = Int where 0 <= it <= 11

pub fn crowded_cast(levels: [(Level, Level)], spacing: Int) -> Cast {
  cast_of(levels.first_items(7).map(((a, b)) => ((max(a, b) + 1) * spacing, min(a, b) * spacing)))
}

// Returns the divers that are on the bottom once the piston has visited each pressure.
pub fn sunk_after(divers: Cast, sunk: Mask, pressures: [Int]) -> Mask {
  var total: Mask = 0
  for lane, diver in divers {
    var is_sunk = (sunk >> lane) % 2 == 1
    for pressure in pressures {
      if pressure >= diver.sinks_at { is_sunk = true }
      if pressure <= diver.rises_at { is_sunk = false }
    }

    if is_sunk { total += u64(1) << lane }
  }

  total
}

// Searches forward with every whole pressure, and returns how many changes each arrangement takes.
pub fn distances(divers: Cast, limit: Int, start: Mask) -> Map<Mask, Int> {
  distances_by(divers, up_to(limit), start)
}

fn distances_by(divers: Cast, pressures: [Int], start: Mask) -> Map<Mask, Int> {
  var found = Map.of_pairs([(start, 0)]), frontier: List<Mask> = [start], changes = 0
  while not frontier.is_empty() {
    changes += 1
    for sunk in replace(edit frontier, []) {
      for pressure in pressures {
        next = sunk_after(divers, sunk, [pressure])
        if not found.has(next) {
          found[next] = changes
          frontier.push(next)
        }
      }
    }
  }

  found
}

// Where the piston stops, for each run of whole pressures that would take the divers from `sunk` to
// one arrangement. See "Choosing a stop" in README.md and NOTES.md.
fn stops(divers: Cast, limit: Int, sunk: Mask) -> List<Int> {
  var edges: List<Int> = [0, limit]
  for lane, diver in divers {
    edges.push(if (sunk >> lane) % 2 == 1 { diver.rises_at } else { diver.sinks_at })
  }

  highest = divers.map(diver => diver.sinks_at).max() else 0
  var found = List<Int>()
  for run in up_to(limit).chunks_by(pressure => sunk_after(divers, sunk, [pressure])) {
    below = edges.filter(edge => edge <= run[0]).max() else panic("0 is an edge")
    above = edges.filter(edge => edge >= run[run.size - 1]).min() else panic("so is the limit")
    found.push(min((below + above) / 2, highest + 500))
  }

  found
}

fn up_to(limit: Int) -> List<Int> { List.filled_by(limit + 1, pressure => pressure) }

fn effect_of(divers: Cast, pressure: Int) -> (Mask, Mask) {
  (sunk_after(divers, 0, [pressure]), sunk_after(divers, Mask.max_value(), [pressure]))
}

// Takes each step to the nearest stop that leaves a plan as short as any. This doesn't know which
// shortest plan the search finds, so it also checks that no other one has a nearer stop.
pub fn gentlest_plan(
  divers: Cast,
  limit: Int,
  pressure: Int,
  sunk: Mask,
  wanted: Mask,
) -> List<Int> {
  samples = up_to(limit).chunks_by(sample => effect_of(divers, sample)).map(run => run[0])
  var plan = List<Int>()
  while sunk_after(divers, sunk, plan) != wanted {
    now = plan.last() else pressure
    best = stops(divers, limit, sunk_after(divers, sunk, plan)).min_by(stop => {
      changes = distances_by(divers, samples, sunk_after(divers, sunk, plan + [stop])).get(wanted)
      (changes else panic("no plan"), (stop - now).abs())
    })

    plan.push(best else panic("no stops"))
  }

  plan
}

// Rounds each stop to the nearest multiple, unless that plan would pass the limit or leave the
// divers somewhere else. Then it goes a stop at a time, as "Rounding a plan" in NOTES.md says.
fn rounded_plan(divers: Cast, limit: Int, step: Int, sunk: Mask, plan: [Int]) -> List<Int> {
  wanted = sunk_after(divers, sunk, plan)
  var rounded = plan.map(stop => close_multiples(stop, step)[0])
  if is_safe(divers, limit, sunk, rounded, wanted) { return rounded }

  rounded.clear()
  for at, stop in reverse plan {
    choice = close_multiples(stop, step).first_where(
      multiple => is_safe(divers, limit, sunk, plan[..at] + [multiple] + rounded, wanted)
    )
    rounded.insert(0, choice else stop)
  }

  rounded
}

// The multiples that are less than a step away, from the nearest, and then from the lowest.
fn close_multiples(stop: Int, step: Int) -> List<Int> {
  List
    .filled_by(stop + step, pressure => pressure)
    .filter(pressure => pressure % step == 0 and pressure > stop - step)
    .sorted_by(pressure => ((pressure - stop).abs(), pressure))
}

fn is_safe(divers: Cast, limit: Int, sunk: Mask, plan: [Int], wanted: Mask) -> Bool {
  plan.all(stop => stop <= limit) and sunk_after(divers, sunk, plan) == wanted
}

// Returns each cue's rounded plan, or none if it has no plan. The plans are worked out as if none
// before them had been rounded.
pub fn plans(tonight: Show) -> List<List<Int>?> {
  Show { limit, divers, cues, step } = tonight
  var found = List<List<Int>?>(), sunk: Mask = 0, pressure = 0
  for cue in cues {
    if distances(divers, limit, sunk).has(cue.sunk) {
      unrounded = gentlest_plan(divers, limit, pressure, sunk, cue.sunk)
      found.push(rounded_plan(divers, limit, step, sunk, unrounded))
      (sunk, pressure) = (cue.sunk, unrounded.last() else pressure)
    } else {
      found.push(none)
    }
  }

  found
}

// The summary's lines about stops, for a show whose cues had these plans.
pub fn warnings(tonight: Show, planned: [List<Int>?]) -> Text {
  var text = "", sunk: Mask = 0
  for i, plan in planned {
    for stop in (plan else continue) {
      place = "at {F64(stop) / 1000.0} in cue {i + 1}: {tonight.cues[i].name}\n"
      if stop / tonight.step * tonight.step != stop { text.add("Unrounded stop {place}") }

      // A diver is moved by this stop, and wouldn't be by one that fell a pascal short.
      (before, after) = (sunk, sunk_after(tonight.divers, sunk, [stop]))
      barely_sunk = after & ~before & ~sunk_after(tonight.divers, before, [stop - 1])
      barely_risen = before & ~after & sunk_after(tonight.divers, before, [stop + 1])
      if barely_sunk | barely_risen != 0 { text.add("No margin {place}") }
      sunk = after
    }
  }

  text
}

// The times are in ticks from the start of the cue.
pub data Move { start: Int, end: Int, from: Int, to: Int }
pub data Routine { ticks: Int, moves: List<Move> }

pub fn Routine.stops(self) -> List<Int> { @moves.map(move => move.to) }

// Watches the pressure in each tick of a show that has no due times or holds, and returns what each
// cue took, or none if it has no plan. A move is a run of ticks in which the pressure changes.
pub fn routines(untimed: Show) -> List<Routine?> {
  var found = List<Routine?>(), moves = List<Move>(), ticks = 0, pressure = 0
  _ = dance.perform(untimed, (event, tank) => {
    if event is :tick {
      if tank.pressure != pressure {
        if moves.last()?.end != ticks {
          moves.push(Move { start: ticks, end: ticks, from: pressure, to: pressure })
        }

        moves[moves.size - 1].end += 1
        moves[moves.size - 1].to = tank.pressure
      }

      (ticks, pressure) = (ticks + 1, tank.pressure)
    }

    if event is :ends(_, outcome) {
      found.push(if outcome is :no_plan(_) { none } else { Routine { ticks, moves } })
      (moves, ticks) = ([], 0)
    }
  })

  found
}
