import random
import ./model { cast_of, sunk_after }
import ./planner { Planner }

// Rounds a plan for divers that all start afloat.
fn from_afloat(plan: [Pressure], step: Step, divers: Cast, limit: Pressure) -> List<Pressure> {
  round(plan, step, divers, limit, 0, sunk_after(divers, 0, plan))
}

test "a stop goes to the nearest multiple, or the lower of two that are as near" {
  (stop, step, rounded) = each(
    (7595, 100, 7600),
    (4750, 100, 4700),
    (4751, 100, 4800),
    (2000, 300, 2100),
    (7595, 1, 7595),
    (1501, 3, 1500),
    (1502, 3, 1503),
    (600_000, 1_000_000, 1_000_000),
  )
  expect from_afloat([stop], step, cast_of([(1000, 500)]), 1_000_000) == [rounded]
}

test "a stop may be rounded onto a threshold, the limit or 0" {
  divers = cast_of([(4000, 300)])
  expect from_afloat([4500], 1000, divers, 10_000) == [4000]
  expect from_afloat([4400], 4800, divers, 4800) == [4800]
  expect round([150], 1000, divers, 10_000, 1, 0) == [0]
}

test "stops may be rounded past thresholds, if together they still reach the cue" {
  // 9.5 sinks the second diver as well, and 3.8 brings it back where 4.6 wouldn't.
  divers = cast_of([(8000, 2000), (9500, 4300), (6800, 4900)])
  expect from_afloat([8750, 4600], 1900, divers, 10_200) == [9500, 3800]
}

test "a stop isn't rounded over the limit" {
  expect from_afloat([5800], 1000, cast_of([(4900, 1000)]), 5900) == [5000]
  expect from_afloat([5800], 1000, cast_of([(5700, 1000)]), 5900) == [5800]
  expect from_afloat([950_500], 600_000, cast_of([(950_000, 0)]), 1_000_000) == [950_500]
}

test "a stop isn't rounded so as to spoil its cue, and the plan's other stops are still rounded" {
  expect from_afloat([4700], 1500, cast_of([(4600, 1000)]), 10_000) == [6000]
  divers = cast_of([(4100, 3300), (4200, 3100)])
  expect from_afloat([4700, 3200], 500, divers, 10_000) == [4500, 3200]
  expect from_afloat([4150], 500, divers, 10_000) == [4150]
}

test "a plan to hold still stays that way" {
  expect from_afloat([], 500, cast_of([(4000, 3000)]), 10_000) == []
}

test "a rounded plan works, and no stop of it could be rounded better" (seed: u64) {
  var rng = random.new(seed)
  divers = cast_of(List.filled_by(6, _ => (50 + rng.below(50), rng.below(50))))
  (limit, step) = (80 + rng.below(25), 1 + rng.below(25))
  planner = Planner(divers, limit)
  var pressure = 0, sunk: Mask = 0
  for _ in 0..40 {
    wanted = u64(rng.below(64))
    plan = planner.plan(pressure, sunk, wanted) else continue
    rounded = round(plan, step, divers, limit, sunk, wanted)
    expect rounded.size == plan.size and rounded.all(stop => stop <= limit)
    expect sunk_after(divers, sunk, rounded) == wanted
    for at, stop in plan {
      expect rounded[at] == stop or (rounded[at] % step == 0 and (rounded[at] - stop).abs() < step)
      for rival in 0..=limit by step {
        is_better = rounded[at] % step != 0
          or ((rival - stop).abs(), rival) < ((rounded[at] - stop).abs(), rounded[at])
        if is_better and (rival - stop).abs() < step {
          expect sunk_after(divers, sunk, rounded[..at] + [rival] + rounded[at + 1..]) != wanted
        }
      }
    }

    (pressure, sunk) = (rounded.last() else pressure, wanted)
  }
}
