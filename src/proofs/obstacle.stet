// Why an obstacle can't be got past, and why nothing else can stop a cue.
part of obstacle

proof fn never_sinks(diver: Diver, pressures: [Int]) {
  require every pressure in pressures { pressure < diver.sinks_at }
  claim not is_sunk_after(diver, false, pressures)
}

proof fn always_follows(
  leader: Diver,
  was_sunk: Bool,
  follower: Diver,
  was_too: Bool,
  pressures: [Int],
) {
  require follower.sinks_at <= leader.sinks_at, follower.rises_at <= leader.rises_at
  require if was_sunk { was_too }
  claim if is_sunk_after(leader, was_sunk, pressures) {
    is_sunk_after(follower, was_too, pressures)
  }
}

proof fn is_a_list(divers: Cast, limit: Pressure, sunk: Mask, route: List<Pressure>, wanted: Mask) {
  require route.size <= mask.capacity,
    are_within(route, limit),
    reaches(divers, sunk, route, wanted)
  claim can_reach(divers, limit, sunk, wanted)
}

// Pressures that place the divers in these lanes, one with each change. It's a slow plan, but all
// that matters is that there is one.
spec fn route(divers: Cast, limit: Pressure, wanted: Mask, lanes: [Int]) -> [Int] {
  require is_clear(divers, limit, wanted), every lane in lanes { 0 <= lane < divers.size }
  decreases lanes.size
  claim result.size == lanes.size and are_within(result, limit)
  claim every lane in lanes {
    is_sunk_after(divers[lane], false, result) == has_bit(wanted, lane)
      and is_sunk_after(divers[lane], true, result) == has_bit(wanted, lane)
  }

  if lanes.size == 0 { return [] }
  last = last_to_place(divers, limit, wanted, lanes)
  route(divers, limit, wanted, lanes.without(last)) + [placing(divers, limit, wanted, lanes[last])]
}

// A pressure that puts this lane's diver in its place.
spec fn placing(divers: Cast, limit: Int, wanted: Mask, lane: Int) -> Int {
  require 0 <= lane < divers.size

  if has_bit(wanted, lane) { divers[lane].sinks_at } else { min(divers[lane].rises_at, limit) }
}

// The position among the lanes of a diver that can be placed without disturbing the others. It's
// either the one that's wanted down and rises first, or the one that's wanted up and sinks first.
spec fn last_to_place(divers: Cast, limit: Pressure, wanted: Mask, lanes: [Int]) -> Int {
  require is_clear(divers, limit, wanted),
    lanes.size > 0,
    every lane in lanes { 0 <= lane < divers.size }
  claim 0 <= result < lanes.size
  claim every lane in lanes {
    ends_sunk(divers[lane], has_bit(wanted, lane), placing(divers, limit, wanted, lanes[result]))
      == has_bit(wanted, lane)
  }

  down = least(lanes.map(lane => if has_bit(wanted, lane) { -divers[lane].rises_at } else { 1 }))
  up = least(lanes.map(lane => if has_bit(wanted, lane) {
    pressure.highest + 1
  } else {
    divers[lane].sinks_at
  }))

  if not has_bit(wanted, lanes[down]) { return up }
  if has_bit(wanted, lanes[up]) or divers[lanes[down]].sinks_at < divers[lanes[up]].sinks_at {
    down
  } else {
    up
  }
}

spec fn least(keys: [Int]) -> Int {
  require keys.size > 0
  claim 0 <= result < keys.size and every key in keys { keys[result] <= key }

  if keys.size == 1 { return 0 }
  best = least(keys[..keys.size - 1])
  if keys[best] <= keys[keys.size - 1] { best } else { keys.size - 1 }
}
