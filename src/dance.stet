// Plans each cue, plays the plan in the tank, and judges the cue by what the tank then shows.
import ./event { Event }
import ./mask { Mask }
import ./obstacle { Obstacle, is_clear }
import ./outcome { Outcome, are_right_outcomes, is_judged, is_right_outcome, judge, shows }
import ./planner { Planner }
import ./playback { hold, is_still_until, start_time, wait_and_play }
import ./pressure { Pressure }
import ./rounding { is_rounding }
import ./show { Show }
import ./stops { are_good_stops }
import ./tank { Tank }
import ./thresholds { can_reach, can_rest, is_shortest }

// Returns each cue's outcome. `watch` is told of each event as it happens.
pub fn perform<E>(show: Show, watch: fn(Event, Tank) fails E) -> List<Outcome> {
  claim if succeeds { are_right_outcomes(show, result) }

  // Each cue is judged once and in order, and the list holds just what was announced.
  claim before end_cue(_, cue) { cue == end_cue.calls.size }
  claim if succeeds { end_cue.calls.size == show.cues.size }
  claim if succeeds {
    every end_cue(_, cue, outcome) returned _ { result.get(cue) == outcome }
  }

  // It's judged at the moment that its dance is over, and no later.
  claim before end_cue(_, _, _, now) { last perform_cue(then) returned _ and identical(now, then) }

  // The one tank lasts for the whole show, so no diver is put back in place between cues.
  claim Tank.new.calls.size <= 1

  // Each cue finds the tank as the one before left it, just as that one's hold is over.
  claim before perform_cue(now, _, cue) {
    cue == end_cue.calls.size
      and if cue == 0 {
        now.ticks == 0
      } else {
        last end_cue(_, _, verdict, then) returned _
          and is_still_until(now, then, then.ticks + hold_length(show, cue - 1, verdict))
      }
  }

  // Nothing moves between two cues, and every hold is played, even the last.
  claim never uses Tank.press_to except [perform_cue]
  claim if succeeds {
    after end_cue(_, cue, outcome, then) returned _ {
      hold_length(show, cue, outcome) == 0 or any hold(now) returned _ {
        is_still_until(now, then, then.ticks + hold_length(show, cue, outcome))
      }
    }
  }

  planner = Planner(show.divers, show.limit)
  var tank = Tank(show.divers, show.limit), outcomes = List<Outcome>()
  for i in 0..show.cues.size {
    // No cue leaves the divers anywhere that would put a later one out of reach.
    invariant is_ready(tank, show)
    invariant outcomes.size == i
      and every cue, outcome in outcomes { is_right_outcome(show, cue, outcome) }

    outcome = perform_cue(edit tank, show, i, planner, watch)
    end_cue(show, i, outcome, tank, watch)
    if outcome.counts_as_reached() and show.cues[i].hold is some(length) {
      hold(edit tank, length, watch)
    }

    outcomes.push(outcome)
  }

  outcomes
}

// Every show comes to an end. That can't be claimed of `perform` itself, since its watcher may wait
// on a terminal. But a watcher can't change the tank, so the same ticks are played here.
pub fn rehearse(show: Show) -> List<Outcome> {
  claim terminates

  perform(show, (_, _) => {})
}

// Takes one cue from its plan to its outcome, but not through its hold.
fn perform_cue<E>(
  edit tank: Tank,
  show: Show,
  cue: Size,
  planner: Planner,
  watch: fn(Event, Tank) fails E,
) -> Outcome {
  proved require cue < show.cues.size
    and planner.divers == show.divers
    and planner.limit == show.limit
  proved require is_ready(tank, show)
  claim if succeeds {
    is_ready(tank, show)
      and is_right_outcome(show, cue, result)
      and is_judged(tank, show, cue, result)
  }

  claim if succeeds and result is :no_plan(_) { identical(tank, old tank) }

  // The announced plan is played once, from the announced start. The trial can't touch this tank.
  claim never uses playback.play_plan except [wait_and_play, start_time]
  claim before wait_and_play(now, start, plan) {
    identical(now, old tank)
      and not wait_and_play called
      and begin_cue(plan: plan, start: start) returned _
  }

  claim if succeeds {
    every wait_and_play(then) returned _ { identical(tank, then) }
  }

  // Only a cue that's on time has waited. Any other starts as soon as it can.
  claim if succeeds and (result is :late(_) or show.cues[cue].due is none) {
    every begin_cue(_, _, _, start) returned _ { start == old tank.ticks }
  }

  // Every stroke of the piston has its lamps set for this cue.
  claim before Tank.press_to(_, _, lit_for) { lit_for == show.cues[cue].sunk }

  wanted = show.cues[cue].sunk
  plan = plan_for(wanted, tank, show, planner) else return :no_plan(obstacle_to(show, wanted))
  start = start_time(tank, plan, show.cues[cue])
  begin_cue(show, cue, plan, start, tank, watch)
  wait_and_play(edit tank, start, plan, wanted, watch)
  prove holds_the_cast(tank, show)
  prove shows(tank, wanted)
  prove is_ready(tank, show)
  prove if show.cues[cue].due is some(due) { tank.ticks >= due }
  judge(tank, show.cues[cue])
}

// Returns the rounded stops that take the divers from where they are, or none if no stops would.
fn plan_for(wanted: Mask, tank: Tank, show: Show, planner: Planner) -> List<Pressure>? {
  proved require planner.divers == show.divers and planner.limit == show.limit
  proved require is_ready(tank, show)
  claim (result is not none) == is_clear(show.divers, show.limit, wanted)
  claim (result is not none) == can_reach(show.divers, show.limit, 0, wanted)
  claim if result is some(plan) { is_right_plan(show, tank.sunk(), plan, wanted) }

  sunk = tank.sunk()
  proof obstacle.only_obstacles_matter(show.divers, show.limit, 0, wanted)
  proof obstacle.only_obstacles_matter(show.divers, show.limit, sunk, wanted)
  prove can_rest(show.divers, sunk, tank.pressure)
  unrounded = try planner.plan(tank.pressure, sunk, wanted)
  rounding.round(unrounded, show.step, show.divers, show.limit, sunk, wanted)
}

fn obstacle_to(show: Show, wanted: Mask) -> Obstacle {
  proved require not is_clear(show.divers, show.limit, wanted)
  claim never panics

  obstacle.find(show.divers, show.limit, wanted) else panic("a cue with no obstacle has a plan")
}

// Every plan is announced here, so this is where it has to be shortest, for the tank as it stands.
fn begin_cue<E>(
  show: Show,
  cue: Size,
  plan: [Pressure],
  start: Int,
  tank: Tank,
  watch: fn(Event, Tank) fails E,
) {
  proved require cue < show.cues.size and holds_the_cast(tank, show)
  proved require is_right_plan(show, tank.sunk(), plan, show.cues[cue].sunk)

  watch(:begins(cue, plan, start), tank)
}

// Every outcome is announced here, so this is where it has to be true of the show that was asked
// for.
fn end_cue<E>(show: Show, cue: Size, outcome: Outcome, tank: Tank, watch: fn(Event, Tank) fails E) {
  proved require cue < show.cues.size and holds_the_cast(tank, show)
  proved require is_judged(tank, show, cue, outcome) and is_right_outcome(show, cue, outcome)

  watch(:ends(cue, outcome), tank)
}

// The plan is as short as any. Its stops were worked out in the same way as for every show, and
// only then rounded.
spec fn is_right_plan(show: Show, sunk: Mask, plan: [Int], wanted: Mask) -> Bool {
  is_shortest(show.divers, show.limit, sunk, plan, wanted) and any unrounded: List<Pressure> {
    is_shortest(show.divers, show.limit, sunk, unrounded, wanted)
      and are_good_stops(show.divers, show.limit, sunk, unrounded)
      and is_rounding(plan, unrounded, show.step, show.divers, show.limit, sunk, wanted)
      and if show.step == 1 { plan == unrounded }
  }
}

// Only a cue that was reached is held, whether or not it was late.
spec fn hold_length(show: Show, cue: Int, outcome: Outcome) -> Int {
  if outcome is :reached | :late(_) and show.cues.get(cue)?.hold is some(length) {
    length
  } else {
    0
  }
}

// How the tank is between two cues.
spec fn is_ready(tank: Tank, show: Show) -> Bool {
  holds_the_cast(tank, show)
    and tank.is_at_rest()
    and is_clear(show.divers, show.limit, tank.sunk())
}

spec fn holds_the_cast(tank: Tank, show: Show) -> Bool {
  tank.limit == show.limit
    and tank.lanes.size == show.divers.size
    and every i, each_lane in tank.lanes { each_lane.diver == show.divers[i] }
}
