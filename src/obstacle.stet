// Why an arrangement has no plan. This looks only at the thresholds, so it checks the search too.
part proofs/obstacle

import ./mask { Mask }
import ./pressure { Pressure }
import ./show { Cast, Diver }
import ./thresholds { are_within, can_reach, ends_sunk, is_sunk_after, reaches }

// The numbers are lanes.
pub type Obstacle =
  | too_stiff(Size)                        // it's wanted down, but sinks only above the limit
  | dragged(leader: Size, follower: Size)  // the follower is wanted up, and its leader down

pub fn find(divers: Cast, limit: Pressure, wanted: Mask) -> Obstacle? {
  claim never panics
  claim if result is some(obstacle) { is_in_the_way(obstacle, divers, limit, wanted) }
  claim (result is none) == is_clear(divers, limit, wanted)

  for lane, diver in divers {
    if not mask.has(wanted, lane) { continue }
    if diver.sinks_at > limit { return :too_stiff(lane) }
    for other_lane, other in divers {
      is_dragged = other.sinks_at <= diver.sinks_at and other.rises_at <= diver.rises_at
      if is_dragged and not mask.has(wanted, other_lane) { return :dragged(lane, other_lane) }
    }
  }

  none
}

// Each diver that's wanted down can be sunk, and parted from each one that's wanted up.
pub spec fn is_clear(divers: [Diver], limit: Int, wanted: Mask) -> Bool {
  every lane, down in divers {
    if has_bit(wanted, lane) {
      down.sinks_at <= limit and every other_lane, up in divers {
        has_bit(wanted, other_lane) or up.sinks_at > down.sinks_at or up.rises_at > down.rises_at
      }
    }
  }
}

// The obstacle's reason is true, and names divers that the cue really asks that of.
spec fn is_in_the_way(obstacle: Obstacle, divers: [Diver], limit: Int, wanted: Mask) -> Bool {
  match obstacle {
    :too_stiff(lane) =>
      lane < divers.size and has_bit(wanted, lane) and divers[lane].sinks_at > limit
    :dragged(leader, follower) => leader < divers.size
      and follower < divers.size
      and has_bit(wanted, leader)
      and not has_bit(wanted, follower)
      and divers[follower].sinks_at <= divers[leader].sinks_at
      and divers[follower].rises_at <= divers[leader].rises_at
  }
}

// If a cue has an obstacle, then whatever the piston does within the limit, a diver is out of
// place. That's so from the opening arrangement, and from any other that has no obstacle.
pub proof fn no_pressures_get_past(
  divers: Cast,
  limit: Pressure,
  sunk: Mask,
  wanted: Mask,
  pressures: [Int],
) {
  require is_clear(divers, limit, sunk), every pressure in pressures { pressure <= limit }
  claim if find(divers, limit, wanted) is not none { not reaches(divers, sunk, pressures, wanted) }

  match find(divers, limit, wanted) {
    some(:too_stiff(lane)) => never_sinks(divers[lane], pressures)
    some(:dragged(leader, follower)) => always_follows(
      divers[leader],
      has_bit(sunk, leader),
      divers[follower],
      has_bit(sunk, follower),
      pressures,
    )
    none => {}
  }
}

// Nothing but an obstacle stops a cue, and earlier cues make no difference to whether one does.
pub proof fn only_obstacles_matter(divers: Cast, limit: Pressure, sunk: Mask, wanted: Mask) {
  require is_clear(divers, limit, sunk)
  claim can_reach(divers, limit, sunk, wanted) == is_clear(divers, limit, wanted)

  if is_clear(divers, limit, wanted) {
    pressures = route(divers, limit, wanted, range_list(0, divers.size))
    is_a_list(divers, limit, sunk, pressures, wanted)
  } else {
    prove every pressures: List<Pressure> {
      if are_within(pressures, limit) { not reaches(divers, sunk, pressures, wanted) }
    } by {
      no_pressures_get_past(divers, limit, sunk, wanted, pressures)
    }
  }
}
