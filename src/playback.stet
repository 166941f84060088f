// Plays a plan, a wait or a hold in the tank. `watch` is told of each event as it happens, and
// `wanted` is only for the lamps.
import ./event { Event }
import ./mask { Mask }
import ./pressure { Pressure }
import ./seconds { Ticks }
import ./show { Cue }
import ./tank { Tank }
import ./thresholds { is_sunk_after }
import ./timing { after_changes, duration, pose_of, settled }

// Returns the start that has the cue reached at its due time, or else the soonest that there is.
// Only the simulation can say how long a plan takes, so this tries it in a copy of the tank.
pub fn start_time(tank: Tank, plan: [Pressure], cue: Cue) -> Int {
  proved require tank.is_at_rest() and every stop in plan { stop <= tank.limit }
  claim result
    == if cue.due is some(due) {
      max(due - duration(tank, plan, cue.sunk), tank.ticks)
    } else {
      tank.ticks
    }

  due = cue.due else return tank.ticks
  var trial = copy tank
  play_plan(edit trial, plan, cue.sunk, (_, _) => {})
  tank.ticks + max(due - trial.ticks, 0)
}

// Keeps the tank as it is until `start`, and then plays the plan.
pub fn wait_and_play<E>(
  edit tank: Tank,
  start: Int,
  plan: [Pressure],
  wanted: Mask,
  watch: fn(Event, Tank) fails E,
) {
  proved require tank.is_at_rest()
    and start >= tank.ticks
    and every stop in plan { stop <= tank.limit }
  claim is_same_tank(tank, old tank)
  claim if succeeds { tank.is_at_rest() and has_visited(tank, old tank, plan) }
  claim if succeeds { tank.ticks == start + duration(old tank, plan, wanted) }
  claim before play_plan(now, played) {
    not play_plan called and played == plan and is_still_until(now, old tank, start)
  }

  wait(edit tank, start, watch)
  play_plan(edit tank, plan, wanted, watch)
}

// Makes each of the plan's pressure changes in turn, starting at once.
fn play_plan<E>(edit tank: Tank, plan: [Pressure], wanted: Mask, watch: fn(Event, Tank) fails E) {
  proved require tank.is_at_rest() and every stop in plan { stop <= tank.limit }
  claim is_same_tank(tank, old tank)
  claim if succeeds { tank.is_at_rest() and has_visited(tank, old tank, plan) }
  claim if succeeds {
    tank.ticks == old tank.ticks + duration(old tank, plan, wanted)
  }

  // The piston makes the plan's changes, in order, and no others.
  claim before play_change(_, stop) {
    if plan.is_empty() {
      stop == (old tank).pressure
    } else {
      stop == plan.get(play_change.calls.size)
    }
  }

  claim if succeeds { play_change.calls.size == max(plan.size, 1) }
  claim never uses Tank.press_to except [play_change]

  // The lamps still have to show a cue that the divers are already in.
  if plan.is_empty() { play_change(edit tank, tank.pressure, wanted, watch) }
  for done, stop in plan {
    // The divers and the clock are where the changes so far should have left them.
    invariant has_visited(tank, old tank, plan[..done])
    invariant if not plan.is_empty() {
      pose_of(tank, old tank.ticks)
        == after_changes(pose_of(old tank, old tank.ticks), plan[..done], wanted)
    }

    play_change(edit tank, stop, wanted, watch)
  }
}

// Drives the piston to one stop, and goes on until the divers and the lamps are still.
fn play_change<E>(edit tank: Tank, stop: Pressure, wanted: Mask, watch: fn(Event, Tank) fails E) {
  proved require tank.is_at_rest() and stop <= tank.limit
  claim is_same_tank(tank, old tank)
  claim if succeeds {
    tank.pressure == stop and tank.is_at_rest() and has_visited(tank, old tank, [stop])
  }

  claim if succeeds {
    pose_of(tank, old tank.ticks) == settled(pose_of(old tank, old tank.ticks), stop, wanted)
  }

  claim before Tank.press_to(_, target) { target == stop and not Tank.press_to called }

  // A move is announced once, just as it begins, and only if the piston has somewhere to go.
  claim before begin_move(target, now) {
    target == stop and stop != now.pressure and identical(now, old tank) and not begin_move called
  }

  claim before Tank.press_to(now) {
    identical(now, old tank) and (stop == now.pressure or begin_move returned _)
  }

  if stop != tank.pressure { begin_move(stop, tank, watch) }
  tank.press_to(stop, wanted, now => watch(:tick, now))
  watch(:settles, tank)
}

// Every move is announced here, and becomes a row of the schedule.
fn begin_move<E>(stop: Pressure, tank: Tank, watch: fn(Event, Tank) fails E) {
  watch(:moves(stop), tank)
}

pub fn hold<E>(edit tank: Tank, length: Ticks, watch: fn(Event, Tank) fails E) {
  proved require tank.is_at_rest()
  claim if succeeds { is_still_until(tank, old tank, old tank.ticks + length) }

  wait(edit tank, tank.ticks + length, watch)
  watch(:held, tank)
}

fn wait<E>(edit tank: Tank, until: Int, watch: fn(Event, Tank) fails E) {
  proved require tank.is_at_rest() and until >= tank.ticks

  watch(:waits(until), tank)
  tank.wait_until(until)
}

// The simulated divers have gone where their thresholds say that these pressures take them.
pub spec fn has_visited(now: Tank, before: Tank, pressures: [Int]) -> Bool {
  now.lanes.size == before.lanes.size and every i, start in before.lanes {
    now.lanes[i].is_sunk() == is_sunk_after(start.diver, start.is_sunk(), pressures)
  }
}

// The clock has come to this time, and the piston, the divers and the lamps are just as they were.
pub spec fn is_still_until(now: Tank, before: Tank, time: Int) -> Bool {
  now.ticks == time and now.pressure == before.pressure and identical(now.lanes, before.lanes)
}

pub spec fn is_same_tank(now: Tank, before: Tank) -> Bool {
  now.limit == before.limit
    and now.lanes.size == before.lanes.size
    and every i, each_lane in now.lanes { each_lane.diver == before.lanes[i].diver }
}
