fn lane_of(sinks_at: Pressure, rises_at: Pressure) -> Lane {
  Lane(Diver { name: "Ann", sinks_at, rises_at })
}

// Holds the piston still until the diver rests, and returns how many ticks that took.
fn Lane.settle(edit self, piston: Pressure) -> Int {
  var ticks = 0
  while not @is_resting(piston) {
    before = @depth
    @swim(piston)
    expect @depth != before
    ticks += 1
  }

  ticks
}

test "a diver crosses at each threshold, and not a pascal sooner" {
  most = pressure.highest
  (sinks_at, rises_at) = each((4000, 3000), (1, 0), (most, 0), (most, most - 1))
  var lane = lane_of(sinks_at, rises_at)
  expect lane.settle(sinks_at - 1) == 0 and lane.is_afloat()
  expect lane.settle(sinks_at) > 0 and lane.is_sunk()
  expect lane.settle(rises_at + 1) == 0 and lane.is_sunk()
  expect lane.settle(rises_at) > 0 and lane.is_afloat()
}

// This is in floats and metres, from the textbook constants.
test "a dive takes as long as Boyle's law says" {
  piston = each(8100, 8500, 12_000)
  tick = 0.02
  pascals_per_metre = 9806.65
  var metres = 0.0, speed = 0.0, ticks = 0
  while metres * pascals_per_metre < 4000.0 {
    lift = (101_325.0 + 8000.0) / (101_325.0 + F64(piston) + metres * pascals_per_metre)
    speed += 9.80665 * (1.0 - lift) * tick - speed / 64.0
    metres += speed * tick
    ticks += 1
  }

  var lane = lane_of(8000, 4000)
  expect (lane.settle(piston) - ticks).abs() <= ticks / 50
}

test "a lamp fades up while its diver is in place, and down while it isn't" {
  var lane = lane_of(4000, 3000)
  for tick in 1..=20 {
    lane.fade(is_wanted_down: false)
    expect lane.glow == min(16 * tick, 256) and lane.is_lamp_steady(false) == (tick >= 16)
  }

  for _ in 0..16 { lane.fade(is_wanted_down: true) }
  expect lane.glow == 0
}
