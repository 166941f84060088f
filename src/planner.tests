import random
import ./model { Level, cast_of, crowded_cast, distances, gentlest_plan, nested_cast, sunk_after }

// Plans every arrangement from wherever `history` leaves the divers, and compares with the model.
fn expect_shortest_plans(divers: Cast, limit: Pressure, history: [Int]) {
  start = sunk_after(divers, 0, history)
  fewest = distances(divers, limit, start)
  planner = Planner(divers, limit)
  for bits in 0..(1 << divers.size) {
    wanted = u64(bits)
    plan = planner.plan(history.last() else 0, start, wanted)
    expect plan?.size == fewest.get(wanted)
    if plan is some(pressures) {
      expect pressures.all(pressure => pressure <= limit)
      expect sunk_after(divers, start, pressures) == wanted
    }
  }
}

test "to sink the stiffer diver alone, sink both and let the other up" {
  planner = Planner(cast_of([(4000, 3000), (5000, 1000)]), 600_000)
  expect planner.plan(0, 0b00, 0b10) == [5500, 2000]
  expect planner.plan(2000, 0b10, 0b01) == [500, 4500]
  expect planner.plan(2000, 0b10, 0b10) == []
}

test "a threshold at the limit can be used, and one past it can't" {
  divers = cast_of([(4000, 0)])
  expect Planner(divers, 4000).plan(0, 0, 1) == [4000]
  expect Planner(divers, 4000).plan(4000, 1, 0) == [0]
  expect Planner(divers, each(0, 3999)).plan(0, 0, 1) is none
}

test "the piston doesn't stop on a threshold just because two divers share it" {
  planner = Planner(cast_of([(4000, 1000), (8000, 4000)]), 10_000)
  expect planner.plan(0, 0b00, 0b01) == [6000]
  expect planner.plan(8500, 0b11, 0b01) == [2500]
}

test "the piston goes no further than it needs to" {
  planner = Planner(cast_of([(4000, 3000), (5000, 2000), (6000, 1000)]), 10_000)
  expect planner.plan(1500, 0b100, 0b101) == [4500]
}

test "plans are as short as a plain search's" (
  levels: List<(Level, Level)>,
  limit: Level,
  history: List<Level>,
  is_spaced: Bool,
) {
  spacing = if is_spaced { 3 } else { 1 }
  pressures = history.map(level => min(level, limit + 1) * spacing)
  expect_shortest_plans(crowded_cast(levels, spacing), (limit + 1) * spacing, pressures)
}

test "so they are for every three divers with thresholds up to 4, from every start" {
  var kinds = List<(Int, Int)>()
  for sinks_at in 1..=4 {
    for rises_at in 0..sinks_at { kinds.push((sinks_at, rises_at)) }
  }

  for i in 0..kinds.size {
    for j in 0..=i {
      for k in 0..=j {
        divers = cast_of([kinds[i], kinds[j], kinds[k]])
        for history in 0..125 {
          expect_shortest_plans(divers, 4, [history / 25, history / 5 % 5, history % 5])
        }
      }
    }
  }
}

// Plans a cue for wherever each history leaves the divers, one after another.
fn expect_gentlest_plans(divers: Cast, limit: Pressure, histories: [List<Int>]) {
  planner = Planner(divers, limit)
  var pressure = 0, sunk: Mask = 0
  for history in histories {
    wanted = sunk_after(divers, 0, history)
    expected = gentlest_plan(divers, limit, pressure, sunk, wanted)
    plan = planner.plan(pressure, sunk, wanted) else panic("no plan")
    expect plan == expected
    (pressure, sunk) = (plan.last() else pressure, wanted)
  }
}

// A spacing of 1 or 2 leaves little or no room between thresholds, and 170 leaves over 1 kPa on
// top.
test "each change goes to the nearest stop that any shortest plan could" (
  levels: List<(Level, Level)>,
  limit: Level,
  histories: List<List<Level>>,
) {
  spacing = each(1, 2, 3, 170)
  within =
    histories.first_items(4).map(history => history.map(level => min(level, limit + 1) * spacing))
  expect_gentlest_plans(crowded_cast(levels, spacing), (limit + 1) * spacing, within)
}

test "so it does for tangled casts whose cues take several changes" (seed: u64) {
  var rng = random.new(seed)
  divers = cast_of(
    List
      .filled_by(6, _ => (10 * (7 + rng.below(6)), 10 * rng.below(9)))
      .filter(((sinks_at, rises_at)) => sinks_at > rises_at)
  )

  // A swing that dies away leaves its mark on the divers at every turn.
  histories = List.filled_by(4, _ => List.filled_by(6, turn => {
    reach = 10 * (6 - turn) + rng.below(10)
    if turn % 2 == 0 { 60 + reach } else { 70 - reach }
  }))

  expect_gentlest_plans(divers, 130, histories)
}

test "the piston stops at most 0.5 kPa past the highest threshold" {
  (limit, stop) = each((4001, 4000), (4002, 4001), (4999, 4499), (5000, 4500), (5002, 4500))
  expect Planner(cast_of([(4000, 3000)]), limit).plan(0, 0, 1) == [stop]
}

test "of two edges a pascal apart, the piston takes the upper only if it has to" {
  expect Planner(cast_of([(4000, 1)]), 10_000).plan(4500, 1, 0) == [0]
  planner = Planner(cast_of([(4000, 3001), (4001, 3000)]), 10_000)
  expect planner.plan(0, 0b00, 0b01) == [4000]
  expect planner.plan(4501, 0b11, 0b10) == [3001]
}

test "two divers that are a pascal apart and move together get all the margin there is" {
  planner = Planner(cast_of([(4000, 3001), (4001, 3000)]), 10_000)
  expect planner.plan(0, 0b00, 0b11) == [4501]
  expect planner.plan(4501, 0b11, 0b00) == [1500]
}

test "64 nested divers reach any arrangement" (from: Mask, wanted: Mask) {
  divers = nested_cast(64)
  planner = Planner(divers, 20_000)
  lead_in = planner.plan(0, 0, from) else panic("no plan")
  plan = planner.plan(lead_in.last() else 0, from, wanted) else panic("no plan")
  expect sunk_after(divers, 0, lead_in + plan) == wanted
}

test "alternating 64 divers takes one change for each" {
  expect Planner(nested_cast(64), 20_000).plan(0, 0, 0xaaaa_aaaa_aaaa_aaaa)?.size == 64
}
