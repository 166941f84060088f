// Plans each cue, plays the plan in the tank, and judges the cue by what the tank then shows.
import ./lane
import ./mask { Mask }
import ./obstacle { Obstacle }
import ./planner { Planner }
import ./pressure { Pressure }
import ./show { Show }
import ./tank { Tank }

// A cue is missed if the tank disagrees with its plan. That would take a bug in one or the other.
pub type Outcome = reached | missed | no_plan(Obstacle)

// The numbers are positions among the show's cues. A cue with no plan ends without beginning.
pub type Event =
  | begins(cue: Size, plan: List<Pressure>)
  | tick
  | settles  // A pressure change is over, and everything is still.
  | ends(cue: Size, outcome: Outcome)

// Returns each cue's outcome. `watch` is told of each event as it happens.
pub fn perform<E>(show: Show, watch: fn(Event, Tank) fails E) -> List<Outcome> {
  claim if succeeds { result.size == show.cues.size }

  planner = Planner(show.divers, show.limit)
  var tank = Tank(show.divers, show.limit), outcomes = List<Outcome>()
  for i, cue in show.cues {
    outcome: Outcome = if planner.plan(tank.pressure, tank.sunk(), cue.sunk) is some(plan) {
      watch(:begins(i, plan), tank)
      play(edit tank, plan, cue.sunk, watch)
    } else {
      reason = obstacle.find(show.divers, show.limit, cue.sunk)
        else panic("a cue with no obstacle has a plan")
      :no_plan(reason)
    }

    end_cue(show, i, outcome, tank, watch)
    outcomes.push(outcome)
  }

  outcomes
}

// Every outcome is announced here, so this is where it has to be true of the show that was asked
// for.
fn end_cue<E>(show: Show, cue: Size, outcome: Outcome, tank: Tank, watch: fn(Event, Tank) fails E) {
  proved require cue < show.cues.size and holds_the_cast(tank, show)
  proved require match outcome {
    :reached => shows(tank, show.cues[cue].sunk)
    :missed => not shows(tank, show.cues[cue].sunk)
    // Then no pressures could reach it, by obstacle.no_pressures_get_past.
    :no_plan(reason) => obstacle.find(show.divers, show.limit, show.cues[cue].sunk) == reason
  }

  watch(:ends(cue, outcome), tank)
}

fn play<E>(
  edit tank: Tank,
  plan: [Pressure],
  wanted: Mask,
  watch: fn(Event, Tank) fails E,
) -> Outcome {
  proved require tank.is_at_rest() and every goal in plan { goal <= tank.limit }
  claim is_same_tank(tank, old tank)
  claim if succeeds {
    tank.is_at_rest() and result == if shows(tank, wanted) { :reached } else { :missed }
  }

  // The lamps still have to show a cue that the divers are already in.
  if plan.is_empty() { make_change(edit tank, tank.pressure, wanted, watch) }
  for goal in plan {
    invariant is_same_tank(tank, old tank) and tank.is_at_rest()

    make_change(edit tank, goal, wanted, watch)
  }

  for i, lane in tank.lanes {
    if not lane.is_in_place(mask.has(wanted, i)) { return :missed }
  }

  :reached
}

fn make_change<E>(edit tank: Tank, goal: Pressure, wanted: Mask, watch: fn(Event, Tank) fails E) {
  proved require tank.is_at_rest() and goal <= tank.limit
  claim is_same_tank(tank, old tank)
  claim if succeeds { tank.is_at_rest() }

  tank.press_to(goal, wanted, now => watch(:tick, now))
  watch(:settles, tank)
}

// Each diver is motionless in its requested place, and the water is holding it there.
spec fn shows(tank: Tank, wanted: Mask) -> Bool {
  every i, each_lane in tank.lanes {
    each_lane.speed == 0
      and if has_bit(wanted, i) {
        each_lane.depth == lane.floor_depth(each_lane.diver)
          and tank.pressure > each_lane.diver.rises_at
      } else {
        each_lane.depth == 0 and tank.pressure < each_lane.diver.sinks_at
      }
  }
}

spec fn holds_the_cast(tank: Tank, show: Show) -> Bool {
  tank.limit == show.limit
    and tank.lanes.size == show.divers.size
    and every i, each_lane in tank.lanes { each_lane.diver == show.divers[i] }
}

spec fn is_same_tank(now: Tank, before: Tank) -> Bool {
  now.limit == before.limit
    and now.lanes.size == before.lanes.size
    and every i, each_lane in now.lanes { each_lane.diver == before.lanes[i].diver }
}
