// Plans each cue, plays the plan in the tank, and judges the cue by what the tank then shows.
import ./event { Event }
import ./mask { Mask }
import ./obstacle { Obstacle, is_clear }
import ./outcome { Outcome, are_right_outcomes, is_judged, is_right_outcome, judge, shows }
import ./planner { Planner }
import ./pressure { Pressure }
import ./rounding { is_rounding }
import ./seconds { Ticks }
import ./show { Cue, Show }
import ./stops { are_good_stops }
import ./tank { Tank }
import ./thresholds { can_rest, is_shortest, is_sunk_after }
import ./timing { after_changes, duration, pose_of, settled }

// Returns each cue's outcome. `watch` is told of each event as it happens.
pub fn perform<E>(show: Show, watch: fn(Event, Tank) fails E) -> List<Outcome> {
  claim if succeeds { are_right_outcomes(show, result) }

  // Each cue is judged once and in order, and the list holds just what was announced.
  claim before end_cue(_, cue) { cue == end_cue.calls.size }
  claim if succeeds { end_cue.calls.size == show.cues.size }
  claim if succeeds {
    every end_cue(_, cue, outcome) returned _ { result.get(cue) == outcome }
  }

  // It's judged at the moment that its dance is over, and no later.
  claim before end_cue(_, _, _, now) { last attempt(then) returned _ and identical(now, then) }

  // The one tank lasts for the whole show, so no diver is put back in place between cues.
  claim Tank.new.calls.size <= 1

  // Each cue finds the tank as the one before left it, just as that one's hold is over.
  claim before attempt(now, _, cue) {
    cue == end_cue.calls.size
      and if cue == 0 {
        now.ticks == 0
      } else {
        last end_cue(_, _, verdict, then) returned _
          and is_still_until(now, then, then.ticks + hold_length(show, cue - 1, verdict))
      }
  }

  // Nothing moves between two cues, and every hold is played, even the last.
  claim never uses Tank.press_to except [attempt]
  claim if succeeds {
    after end_cue(_, cue, outcome, then) returned _ {
      hold_length(show, cue, outcome) == 0 or any hold(now) returned _ {
        is_still_until(now, then, then.ticks + hold_length(show, cue, outcome))
      }
    }
  }

  planner = Planner(show.divers, show.limit)
  var tank = Tank(show.divers, show.limit), outcomes = List<Outcome>()
  for i in 0..show.cues.size {
    // No cue leaves the divers anywhere that would put a later one out of reach.
    invariant is_ready(tank, show)
    invariant outcomes.size == i
      and every cue, outcome in outcomes { is_right_outcome(show, cue, outcome) }

    outcome = attempt(edit tank, show, i, planner, watch)
    end_cue(show, i, outcome, tank, watch)
    if outcome.counts_as_reached() and show.cues[i].hold is some(length) {
      hold(edit tank, length, watch)
    }

    outcomes.push(outcome)
  }

  outcomes
}

// Every show comes to an end. That can't be claimed of `perform` itself, since its watcher may wait
// on a terminal. But a watcher can't change the tank, so the same ticks are played here.
pub fn rehearse(show: Show) -> List<Outcome> {
  claim terminates

  perform(show, (_, _) => {})
}

fn attempt<E>(
  edit tank: Tank,
  show: Show,
  cue: Size,
  planner: Planner,
  watch: fn(Event, Tank) fails E,
) -> Outcome {
  proved require cue < show.cues.size
    and planner.divers == show.divers
    and planner.limit == show.limit
  proved require is_ready(tank, show)
  claim if succeeds {
    is_ready(tank, show)
      and is_right_outcome(show, cue, result)
      and is_judged(tank, show, cue, result)
  }

  claim if succeeds and result is :no_plan(_) { identical(tank, old tank) }

  // The announced plan is played once, from the announced start. The trial can't touch this tank.
  claim never uses play except [play_from, start_time]
  claim before play_from(now, start, plan) {
    identical(now, old tank)
      and not play_from called
      and begin_cue(plan: plan, start: start) returned _
  }

  claim if succeeds {
    every play_from(then) returned _ { identical(tank, then) }
  }

  // Only a cue that's on time has waited. Any other starts as soon as it can.
  claim if succeeds and (result is :late(_) or show.cues[cue].due is none) {
    every begin_cue(_, _, _, start) returned _ { start == old tank.ticks }
  }

  // Every stroke of the piston has its lamps set for this cue.
  claim before Tank.press_to(_, _, lit_for) { lit_for == show.cues[cue].sunk }

  wanted = show.cues[cue].sunk
  proof obstacle.only_obstacles_matter(show.divers, show.limit, 0, wanted)
  proof obstacle.only_obstacles_matter(show.divers, show.limit, tank.sunk(), wanted)
  prove can_rest(show.divers, tank.sunk(), tank.pressure)
  unrounded =
    planner.plan(tank.pressure, tank.sunk(), wanted) else return :no_plan(obstacle_to(show, wanted))
  plan = rounding.round(unrounded, show.step, show.divers, show.limit, tank.sunk(), wanted)
  start = start_time(tank, plan, show.cues[cue])
  begin_cue(show, cue, plan, start, tank, proof_only(unrounded), watch)
  play_from(edit tank, start, plan, wanted, watch)
  prove holds_the_cast(tank, show)
  prove shows(tank, wanted)
  prove is_ready(tank, show)
  prove if show.cues[cue].due is some(due) { tank.ticks >= due }
  judge(tank, show.cues[cue])
}

// Returns the start that has the cue reached at its due time, or else the soonest that there is.
// Only the simulation can say how long a plan takes, so this tries it in a copy of the tank.
fn start_time(tank: Tank, plan: [Pressure], cue: Cue) -> Int {
  proved require tank.is_at_rest() and every stop in plan { stop <= tank.limit }
  claim result
    == if cue.due is some(due) {
      max(due - duration(tank, plan, cue.sunk), tank.ticks)
    } else {
      tank.ticks
    }

  due = cue.due else return tank.ticks
  var trial = copy tank
  play(edit trial, plan, cue.sunk, (_, _) => {})
  tank.ticks + max(due - trial.ticks, 0)
}

fn obstacle_to(show: Show, wanted: Mask) -> Obstacle {
  proved require not is_clear(show.divers, show.limit, wanted)
  claim never panics

  obstacle.find(show.divers, show.limit, wanted) else panic("a cue with no obstacle has a plan")
}

// Every plan is announced here, so this is where it has to be shortest, for the tank as it stands.
fn begin_cue<E>(
  show: Show,
  cue: Size,
  plan: [Pressure],
  start: Int,
  tank: Tank,
  unrounded: ProofOnly<List<Pressure>>,
  watch: fn(Event, Tank) fails E,
) {
  proved require cue < show.cues.size and holds_the_cast(tank, show)
  proved require is_shortest(show.divers, show.limit, tank.sunk(), plan, show.cues[cue].sunk)

  // Its stops are worked out in the same way for every show, and only then rounded.
  proved require is_shortest(show.divers, show.limit, tank.sunk(), unrounded, show.cues[cue].sunk)
  proved require are_good_stops(show.divers, show.limit, tank.sunk(), unrounded)
  proved require is_rounding(
    plan,
    unrounded,
    show.step,
    show.divers,
    show.limit,
    tank.sunk(),
    show.cues[cue].sunk,
  )
  proved require if show.step == 1 { plan == unrounded }

  watch(:begins(cue, plan, start), tank)
}

// Every outcome is announced here, so this is where it has to be true of the show that was asked
// for.
fn end_cue<E>(show: Show, cue: Size, outcome: Outcome, tank: Tank, watch: fn(Event, Tank) fails E) {
  proved require cue < show.cues.size and holds_the_cast(tank, show)
  proved require is_judged(tank, show, cue, outcome) and is_right_outcome(show, cue, outcome)

  watch(:ends(cue, outcome), tank)
}

fn hold<E>(edit tank: Tank, length: Ticks, watch: fn(Event, Tank) fails E) {
  proved require tank.is_at_rest()
  claim if succeeds { is_still_until(tank, old tank, old tank.ticks + length) }

  wait(edit tank, tank.ticks + length, watch)
  watch(:held, tank)
}

fn wait<E>(edit tank: Tank, until: Int, watch: fn(Event, Tank) fails E) {
  proved require tank.is_at_rest() and until >= tank.ticks

  watch(:waits(until), tank)
  tank.wait_until(until)
}

fn play_from<E>(
  edit tank: Tank,
  start: Int,
  plan: [Pressure],
  wanted: Mask,
  watch: fn(Event, Tank) fails E,
) {
  proved require tank.is_at_rest()
    and start >= tank.ticks
    and every stop in plan { stop <= tank.limit }
  claim is_same_tank(tank, old tank)
  claim if succeeds { tank.is_at_rest() and has_visited(tank, old tank, plan) }
  claim if succeeds { tank.ticks == start + duration(old tank, plan, wanted) }
  claim before play(now, played) {
    not play called and played == plan and is_still_until(now, old tank, start)
  }

  wait(edit tank, start, watch)
  play(edit tank, plan, wanted, watch)
}

fn play<E>(edit tank: Tank, plan: [Pressure], wanted: Mask, watch: fn(Event, Tank) fails E) {
  proved require tank.is_at_rest() and every stop in plan { stop <= tank.limit }
  claim is_same_tank(tank, old tank)
  claim if succeeds { tank.is_at_rest() and has_visited(tank, old tank, plan) }
  claim if succeeds {
    tank.ticks == old tank.ticks + duration(old tank, plan, wanted)
  }

  // The piston makes the plan's changes, in order, and no others.
  claim before make_change(_, stop) {
    if plan.is_empty() {
      stop == (old tank).pressure
    } else {
      stop == plan.get(make_change.calls.size)
    }
  }

  claim if succeeds { make_change.calls.size == max(plan.size, 1) }
  claim never uses Tank.press_to except [make_change]

  // The lamps still have to show a cue that the divers are already in.
  if plan.is_empty() { make_change(edit tank, tank.pressure, wanted, watch) }
  for done, stop in plan {
    invariant has_visited(tank, old tank, plan[..done])
    invariant if not plan.is_empty() {
      pose_of(tank, old tank.ticks)
        == after_changes(pose_of(old tank, old tank.ticks), plan[..done], wanted)
    }

    make_change(edit tank, stop, wanted, watch)
  }
}

fn make_change<E>(edit tank: Tank, stop: Pressure, wanted: Mask, watch: fn(Event, Tank) fails E) {
  proved require tank.is_at_rest() and stop <= tank.limit
  claim is_same_tank(tank, old tank)
  claim if succeeds {
    tank.pressure == stop and tank.is_at_rest() and has_visited(tank, old tank, [stop])
  }

  claim if succeeds {
    pose_of(tank, old tank.ticks) == settled(pose_of(old tank, old tank.ticks), stop, wanted)
  }

  claim before Tank.press_to(_, target) { target == stop and not Tank.press_to called }

  // A move is announced once, just as it begins, and only if the piston has somewhere to go.
  claim before begin_move(target, now) {
    target == stop and stop != now.pressure and identical(now, old tank) and not begin_move called
  }

  claim before Tank.press_to(now) {
    identical(now, old tank) and (stop == now.pressure or begin_move returned _)
  }

  if stop != tank.pressure { begin_move(stop, tank, watch) }
  tank.press_to(stop, wanted, now => watch(:tick, now))
  watch(:settles, tank)
}

// Every move is announced here, and becomes a row of the schedule.
fn begin_move<E>(stop: Pressure, tank: Tank, watch: fn(Event, Tank) fails E) {
  watch(:moves(stop), tank)
}

// The simulated divers have gone where their thresholds say that these pressures take them.
spec fn has_visited(now: Tank, before: Tank, pressures: [Int]) -> Bool {
  now.lanes.size == before.lanes.size and every i, start in before.lanes {
    now.lanes[i].is_sunk() == is_sunk_after(start.diver, start.is_sunk(), pressures)
  }
}

// Only a cue that was reached is held, whether or not it was late.
spec fn hold_length(show: Show, cue: Int, outcome: Outcome) -> Int {
  if outcome is :reached | :late(_) and show.cues.get(cue)?.hold is some(length) {
    length
  } else {
    0
  }
}

// How the tank is between two cues.
spec fn is_ready(tank: Tank, show: Show) -> Bool {
  holds_the_cast(tank, show)
    and tank.is_at_rest()
    and is_clear(show.divers, show.limit, tank.sunk())
}

spec fn holds_the_cast(tank: Tank, show: Show) -> Bool {
  tank.limit == show.limit
    and tank.lanes.size == show.divers.size
    and every i, each_lane in tank.lanes { each_lane.diver == show.divers[i] }
}

// The clock has come to this time, and the piston, the divers and the lamps are just as they were.
spec fn is_still_until(now: Tank, before: Tank, time: Int) -> Bool {
  now.ticks == time and now.pressure == before.pressure and identical(now.lanes, before.lanes)
}

spec fn is_same_tank(now: Tank, before: Tank) -> Bool {
  now.limit == before.limit
    and now.lanes.size == before.lanes.size
    and every i, each_lane in now.lanes { each_lane.diver == before.lanes[i].diver }
}
