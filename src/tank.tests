import ./model { Level, cast_of, crowded_cast, sunk_after }

test "the tank follows the thresholds, a little at a time and within its limit" (
  levels: List<(Level, Level)>,
  stops: List<Level>,
  wanted: Mask,
  is_spaced: Bool,
) {
  spacing = if is_spaced { 700 } else { 1 }
  divers = crowded_cast(levels, spacing)
  var tank = Tank(divers, 11 * spacing), sunk: Mask = 0, last_pressure = 0
  for level in stops.first_items(8) {
    tank.press_to(level * spacing, wanted, now => {
      expect now.pressure <= 11 * spacing and (now.pressure - last_pressure).abs() <= 100
      last_pressure = now.pressure
    })

    sunk = sunk_after(divers, sunk, [level * spacing])
    expect tank.sunk() == sunk
    for i, lane in tank.lanes {
      expect lane.is_afloat() != lane.is_sunk()
      expect lane.glow == if mask.has(sunk ^ wanted, i) { 0 } else { 256 }
    }
  }
}

test "twins move as one, whatever is between them" {
  var tank = Tank(cast_of([(4000, 2000), (3000, 2500), (4000, 2000)]), 5000)
  for stop in [4500, 1000] {
    tank.press_to(stop, 0b001, now => { expect now.lanes[0].depth == now.lanes[2].depth })
  }
}

test "the tank settles at the ends of its range" {
  most = pressure.highest
  var tank = Tank(cast_of([(1, 0), (most, 0), (most, most - 1)]), most)
  tank.press_to(most, 0, _ => {})
  expect tank.sunk() == 0b111
  tank.press_to(0, 0, _ => {})
  expect tank.sunk() == 0
}
