import ./model { Level, cast_of, crowded_cast, distances }
import ./show { Cue }

test "a wrong plan is found out by the tank" {
  divers = cast_of([(4000, 3000), (5000, 1000)])
  plans: List<List<Pressure>> = [[], [5500], [4999, 2000], [5500, 3001], [5500, 1000]]
  var tank = Tank(divers, 6000), another = Tank(divers, 6000)
  expect play(edit tank, each(plans), 0b10, (_, _) => {}) == :missed
  expect play(edit another, [5000, 3000], 0b10, (_, _) => {}) == :reached
}

test "a diver goes down and comes back, wherever in the range its thresholds are" (
  one: Pressure,
  other: Pressure,
  headroom: Level,
) {
  (sinks_at, rises_at) = if one == other {
    (max(one, 1), max(one, 1) - 1)
  } else {
    (max(one, other), min(one, other))
  }

  outcomes = rehearse(Show {
    limit: min(sinks_at + headroom, pressure.highest),
    divers: cast_of([(sinks_at, rises_at)]),
    cues: [Cue { name: "Down", sunk: 1 }, Cue { name: "Up", sunk: 0 }],
  })

  expect outcomes == [:reached, :reached]
}

test "every cue that can be reached is, and the tank holds still for the others" (
  levels: List<(Level, Level)>,
  limit: Level,
  arrangements: List<u8>,
) {
  divers = crowded_cast(levels, 1)
  reachable = distances(divers, limit, 0)
  cues = arrangements.first_items(8)
    .map(bits => Cue { name: "Cue", sunk: u64(Int(bits) % (1 << divers.size)) })
  var ended = List<Outcome>(), last_sunk: Mask = 0, last_ticks = 0
  outcomes = perform(Show { limit, divers, cues }, (event, tank) => {
    expect tank.pressure <= limit
    if event is :ends(i, outcome) {
      expect i == ended.size
      if reachable.has(cues[i].sunk) {
        expect outcome == :reached and tank.sunk() == cues[i].sunk
        expect tank.lanes.all(each_lane => each_lane.glow == lane.full_glow)
      } else {
        expect outcome is :no_plan(_) and tank.sunk() == last_sunk and tank.ticks == last_ticks
      }

      ended.push(outcome)
      (last_sunk, last_ticks) = (tank.sunk(), tank.ticks)
    }
  })

  expect outcomes == ended and outcomes.size == cues.size
}
