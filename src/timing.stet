// How long the simulation takes over a plan. These are words for claims, and no code uses them.
// They go by the divers, the lamps and the piston, and never by the clock. So a plan takes as long
// after a wait as it did in its trial.
import ./lane { Lane }
import ./mask { Mask }
import ./pressure { Pressure }
import ./tank { Tank, after_tick, pascals_per_tick }

pub spec data Pose { lanes: List<Lane>, pressure: Pressure, elapsed: Int }

// A spec function has to end for every pose, even one that no tank gets into. No clock counts this
// far.
const beyond_any_clock: i128 = 1 << 64

// Plays ticks until the piston is at `stop`, and the divers and the lamps are still.
pub spec fn settled(pose: Pose, stop: Pressure, wanted: Mask) -> Pose {
  decreases beyond_any_clock - pose.elapsed

  if is_still(pose, stop, wanted) or pose.elapsed >= beyond_any_clock { return pose }
  settled(next(pose, stop, wanted), stop, wanted)
}

spec fn is_still(pose: Pose, stop: Pressure, wanted: Mask) -> Bool {
  pose.pressure == stop and every i, each_lane in pose.lanes {
    each_lane.is_resting(stop) and each_lane.is_lamp_steady(has_bit(wanted, i))
  }
}

pub spec fn next(pose: Pose, stop: Pressure, wanted: Mask) -> Pose {
  pressure = stop.clamp(pose.pressure - pascals_per_tick, pose.pressure + pascals_per_tick)
  lanes =
    range_list(0, pose.lanes.size).map(i => after_tick(pose.lanes[i], pressure, has_bit(wanted, i)))
  Pose { lanes, pressure, elapsed: pose.elapsed + 1 }
}

// The tank as it stands, with its time counted from `start`.
pub spec fn pose_of(tank: Tank, start: Int) -> Pose {
  Pose { lanes: tank.lanes, pressure: tank.pressure, elapsed: tank.ticks - start }
}

// Settles at each stop in turn.
pub spec fn after_changes(start: Pose, stops: [Pressure], wanted: Mask) -> Pose {
  stop = stops.last() else return start
  before = after_changes(start, stops[..stops.size - 1], wanted)
  after = settled(Pose { ..before, elapsed: 0 }, stop, wanted)
  Pose { ..after, elapsed: before.elapsed + after.elapsed }
}

// Even a plan to hold still takes the time that the lamps need.
pub spec fn duration(tank: Tank, plan: [Pressure], wanted: Mask) -> Int {
  start = pose_of(tank, tank.ticks)
  if plan.is_empty() {
    settled(start, tank.pressure, wanted).elapsed
  } else {
    after_changes(start, plan, wanted).elapsed
  }
}
