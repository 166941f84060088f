// How a cue turned out. Only the tank can say that it was reached, and when.
import ./lane
import ./mask { Mask }
import ./obstacle { Obstacle }
import ./show { Cue, Show }
import ./tank { Tank }
import ./thresholds { can_reach }

pub type Outcome =
  | reached  // If the cue has a due time, it was reached on time.
  | late(ticks: Int)
  | missed  // The tank disagrees with the plan. It's proved that no show misses a cue.
  | no_plan(Obstacle)

pub fn Outcome.counts_as_reached(self) -> Bool { self is :reached | :late(_) }

// Judges a cue whose plan has just been played, by what the tank shows and by its clock.
pub fn judge(tank: Tank, cue: Cue) -> Outcome {
  proved require tank.is_at_rest()
  claim (result is :missed) == not shows(tank, cue.sunk)

  for i, each_lane in tank.lanes {
    if not each_lane.is_in_place(mask.has(cue.sunk, i)) { return :missed }
  }

  if cue.due is some(due) and tank.ticks > due { :late(tank.ticks - due) } else { :reached }
}

// A cue is reached if any pressures within the limit could reach it. Otherwise it has no plan.
pub spec fn is_right_outcome(show: Show, cue: Int, outcome: Outcome) -> Bool {
  Cue { sunk: wanted, due, .. } = show.cues.get(cue) else return false
  if can_reach(show.divers, show.limit, 0, wanted) {
    outcome is :reached or (outcome is :late(_) and due is not none)
  } else {
    outcome is :no_plan(_)
  }
}

pub spec fn are_right_outcomes(show: Show, outcomes: [Outcome]) -> Bool {
  outcomes.size == show.cues.size
    and every cue, outcome in outcomes { is_right_outcome(show, cue, outcome) }
}

// The outcome is true of the tank, or of the show's thresholds.
pub spec fn is_judged(tank: Tank, show: Show, cue: Int, outcome: Outcome) -> Bool {
  Cue { sunk: wanted, due, .. } = show.cues.get(cue) else return false
  match outcome {
    :reached => shows(tank, wanted) and (due is none or due == tank.ticks)
    :late(ticks) =>
      shows(tank, wanted) and ticks > 0 and due is some(time) and tank.ticks == time + ticks
    :missed => not shows(tank, wanted)
    :no_plan(reason) => obstacle.find(show.divers, show.limit, wanted) == reason
  }
}

// Each diver is motionless in its requested place, and the water is holding it there.
pub spec fn shows(tank: Tank, wanted: Mask) -> Bool {
  every i, each_lane in tank.lanes {
    each_lane.speed == 0
      and if has_bit(wanted, i) {
        each_lane.depth == lane.floor_depth(each_lane.diver)
          and tank.pressure > each_lane.diver.rises_at
      } else {
        each_lane.depth == 0 and tank.pressure < each_lane.diver.sinks_at
      }
  }
}
