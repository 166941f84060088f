import ./lane
import ./model { Level, cast_of, crowded_cast, distances }
import ./show { Cue }

test "a diver goes down and comes back, wherever in the range its thresholds are" (
  one: Pressure,
  other: Pressure,
  headroom: Level,
) {
  (sinks_at, rises_at) = if one == other {
    (max(one, 1), max(one, 1) - 1)
  } else {
    (max(one, other), min(one, other))
  }

  outcomes = rehearse(Show {
    limit: min(sinks_at + headroom, pressure.highest),
    divers: cast_of([(sinks_at, rises_at)]),
    cues: [Cue { name: "Down", sunk: 1 }, Cue { name: "Up", sunk: 0 }],
  })

  expect outcomes == [:reached, :reached]
}

test "every cue that can be reached is, and the tank holds still for the others" (
  levels: List<(Level, Level)>,
  limit: Level,
  arrangements: List<u8>,
) {
  divers = crowded_cast(levels, 1)
  reachable = distances(divers, limit, 0)
  cues = arrangements.first_items(8)
    .map(bits => Cue { name: "Cue", sunk: u64(Int(bits) % (1 << divers.size)) })
  var ended = List<Outcome>(), last_sunk: Mask = 0, last_ticks = 0
  outcomes = perform(Show { limit, divers, cues }, (event, tank) => {
    expect tank.pressure <= limit
    if event is :ends(i, outcome) {
      expect i == ended.size
      if reachable.has(cues[i].sunk) {
        expect outcome == :reached and tank.sunk() == cues[i].sunk
        expect tank.lanes.all(each_lane => each_lane.glow == lane.full_glow)
      } else {
        expect outcome is :no_plan(_) and tank.sunk() == last_sunk and tank.ticks == last_ticks
      }

      ended.push(outcome)
      (last_sunk, last_ticks) = (tank.sunk(), tank.ticks)
    }
  })

  expect outcomes == ended and outcomes.size == cues.size
}

test "nothing moves in a wait or a hold, not even a lamp" {
  divers = cast_of([(4000, 3000), (5500, 1000)])
  cues = [
    Cue { name: "Solo", sunk: 0b10, due: 1000, hold: 200 },
    Cue { name: "Reply", sunk: 0b01, due: 2000, hold: 0 },
  ]
  var latest = Tank(divers, 10_000), pauses = List<(Int, Int)>()
  outcomes = perform(Show { limit: 10_000, divers, cues }, (event, tank) => {
    if event is :tick {
      expect tank.ticks == latest.ticks + 1
    } else {
      expect tank.lanes == latest.lanes and tank.pressure == latest.pressure
      if tank.ticks != latest.ticks { pauses.push((latest.ticks, tank.ticks)) }
    }

    latest = tank
  })

  expect outcomes == [:reached, :reached] and latest.ticks == 2000
  expect pauses == [(0, 584), (1000, 1200), (1200, 1615)]
}
