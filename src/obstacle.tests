import ./model { Level, cast_of, crowded_cast, distances }

test "a diver that sinks above the limit is too stiff" {
  divers = cast_of([(4, 3), (6, 1)])
  expect find(divers, 5, 0b10) == :too_stiff(1)
  expect find(divers, 6, 0b10) is none
}

test "twins can't be parted" {
  divers = cast_of([(4, 3), (4, 3)])
  expect find(divers, 9, 0b01) == :dragged(0, 1)
  expect find(divers, 9, 0b10) == :dragged(1, 0)
  expect find(divers, 9, each(0b00, 0b11)) is none
}

test "there's an obstacle exactly when a plain search can't reach the arrangement" (
  levels: List<(Level, Level)>,
  limit: Level,
) {
  divers = crowded_cast(levels, 1)
  reachable = distances(divers, limit, 0)
  for bits in 0..(1 << divers.size) {
    expect (find(divers, limit, u64(bits)) is none) == reachable.has(u64(bits))
  }
}
