// The piston and all the lanes that it acts on. The tank knows nothing of the planner, so what
// happens here is an independent check of each plan.
import ./lane { Lane }
import ./mask { Mask }
import ./pressure { Pressure }
import ./show { Cast }
import ./timing { pose_of, settled }
import ./thresholds { ends_sunk }

pub const pascals_per_tick = 100  // The piston's speed, which comes to 5 kPa a second.

pub type Tank {
  pub readonly limit: Pressure,
  pub readonly pressure: Pressure = 0,
  pub readonly lanes: List<Lane>,
  pub readonly ticks: Int = 0,
} where lanes.size <= mask.capacity
  claim @pressure <= @limit

// The piston starts all the way out, with every diver afloat.
pub fn Tank.new(divers: Cast, limit: Pressure) -> Tank {
  claim result.limit == limit and result.is_at_rest() and result.lanes.size == divers.size
  claim every i, lane in result.lanes { lane.diver == divers[i] and lane.is_afloat() }

  Tank { limit, lanes: divers.map(diver => Lane(diver)) }
}

pub fn Tank.sunk(self) -> Mask {
  claim every i in 0..mask.capacity {
    has_bit(result, i) == (i < @lanes.size and @lanes[i].depth == lane.floor_depth(@lanes[i].diver))
  }

  mask.of(@lanes, lane => lane.is_sunk())
}

pub fn Tank.is_at_rest(self) -> Bool { @lanes.all(lane => lane.is_resting(@pressure)) }

// Returns how many ticks the piston would take to get to `stop`.
pub fn Tank.travel_time(self, stop: Pressure) -> Int {
  claim never panics

  (stop - @pressure).abs().ceil_div(pascals_per_tick)
}

// Lets time pass with everything as it is, lamps too. No tick would move a diver that's at rest, so
// the ticks are counted and not played.
pub fn Tank.wait_until(edit self, time: Int) {
  proved require time >= @ticks
  claim @ticks == time and @limit == old @limit and @pressure == old @pressure
  claim identical(@lanes, old @lanes)

  @ticks = time
}

// Drives the piston to `stop`, and goes on until the divers and the lamps are still. `wanted` is
// only for the lamps. `watch` sees the tank after each tick.
pub fn Tank.press_to<E>(edit self, stop: Pressure, wanted: Mask, watch: fn(Tank) fails E) {
  proved require @is_at_rest() and stop <= @limit
  claim @limit == old @limit and @lanes.size == old @lanes.size
  claim every i, lane in @lanes { lane.diver == (old @lanes)[i].diver }
  claim if succeeds { @pressure == stop and @is_at_rest() }

  // The divers end up where their thresholds say.
  claim if succeeds {
    every i, lane in @lanes {
      lane.is_sunk() == ends_sunk(lane.diver, (old @lanes)[i].is_sunk(), stop)
    }
  }

  // A lamp is lit if its diver is in the wanted place, and dark if it isn't.
  claim if succeeds {
    every i, each_lane in @lanes {
      each_lane.glow == if each_lane.is_sunk() == has_bit(wanted, i) { lane.full_glow } else { 0 }
    }
  }

  // The piston is on its way in each tick of its travel time, and in none after.
  claim if succeeds { @ticks - old @ticks >= (old self).travel_time(stop) }
  claim before Tank.step(now, target) {
    target == stop
      and (now.pressure != stop) == (now.ticks - old @ticks < (old self).travel_time(stop))
  }

  // How long that takes doesn't depend on the clock or the watcher.
  claim if succeeds {
    pose_of(self, old @ticks) == settled(pose_of(old self, old @ticks), stop, wanted)
  }

  while not @is_still(stop, wanted) {
    invariant (stop - @pressure).abs()
      == max((stop - old @pressure).abs() - (@ticks - old @ticks) * pascals_per_tick, 0)
    invariant settled(pose_of(self, old @ticks), stop, wanted)
      == settled(pose_of(old self, old @ticks), stop, wanted)

    // The piston never overshoots, so no threshold is crossed that the stop doesn't cross.
    invariant min(old @pressure, stop) <= @pressure <= max(old @pressure, stop)

    // A diver that can rest at both ends of the stroke never stirs.
    invariant every i, start in old @lanes {
      if start.is_resting(old @pressure) and start.is_resting(stop) {
        @lanes[i].depth == start.depth
      }
    }

    // Everything comes to rest: first the piston, and then each diver and its lamp.
    invariant every each_lane in @lanes { each_lane.keeps_up(@pressure, stop >= old @pressure) }
    decreases ((stop - @pressure).abs(), unrest(@lanes, stop, wanted, @lanes.size))

    spec before = self
    @step(stop, wanted)
    prove pose_of(self, old @ticks) == timing.next(pose_of(before, old @ticks), stop, wanted)
    proof if before.pressure == stop {
      calms_down(before.lanes, @lanes, stop, stop >= old @pressure, wanted, @lanes.size)
    }

    watch(self)
  }
}

fn Tank.is_still(self, stop: Pressure, wanted: Mask) -> Bool {
  if @pressure != stop { return false }
  for i, lane in @lanes {
    if not lane.is_resting(stop) or not lane.is_lamp_steady(mask.has(wanted, i)) { return false }
  }

  true
}

fn Tank.step(edit self, stop: Pressure, wanted: Mask) {
  proved require stop <= @limit
  claim @limit == old @limit and @lanes.size == old @lanes.size
  claim min(old @pressure, stop) <= @pressure <= max(old @pressure, stop)
  claim @pressure != old @pressure or @pressure == stop
  claim @ticks == old @ticks + 1

  // Every diver feels the same piston, and nothing else moves it.
  claim every i, before in old @lanes {
    @lanes[i] == after_tick(before, @pressure, has_bit(wanted, i))
  }

  @ticks += 1
  @pressure += (stop - @pressure).clamp(-pascals_per_tick, pascals_per_tick)
  for i, edit lane in @lanes {
    lane.swim(@pressure)
    lane.fade(mask.has(wanted, i))
  }
}

// A lane's tick all by itself, for the claim above to compare with.
pub fn after_tick(take before: Lane, piston: Pressure, is_wanted_down: Bool) -> Lane {
  claim never panics
  claim every is_pressing: Bool {
    if before.keeps_up(piston, is_pressing) {
      result.keeps_up(piston, is_pressing)
        and if before.is_resting(piston) and before.is_lamp_steady(is_wanted_down) {
          result.unrest(piston, is_wanted_down) == before.unrest(piston, is_wanted_down)
        } else {
          result.unrest(piston, is_wanted_down) < before.unrest(piston, is_wanted_down)
        }
    }
  }

  var lane = before
  lane.swim(piston)
  lane.fade(is_wanted_down)
  lane
}

// The total for the first `count` lanes.
spec fn unrest(lanes: [Lane], piston: Pressure, wanted: Mask, count: Int) -> Int {
  require 0 <= count <= lanes.size
  claim result >= 0

  if count == 0 { return 0 }
  unrest(lanes, piston, wanted, count - 1)
    + lanes[count - 1].unrest(piston, has_bit(wanted, count - 1))
}

// Once the piston has stopped, each tick lowers the unrest, unless everything is still.
proof fn calms_down(
  before: [Lane],
  after: [Lane],
  piston: Pressure,
  is_pressing: Bool,
  wanted: Mask,
  count: Int,
) {
  require 0 <= count <= before.size, after.size == before.size
  require every i, start in before {
    start.keeps_up(piston, is_pressing)
      and after[i] == after_tick(start, piston, has_bit(wanted, i))
  }

  claim unrest(after, piston, wanted, count) <= unrest(before, piston, wanted, count)
  claim unrest(after, piston, wanted, count) < unrest(before, piston, wanted, count)
    or every i in 0..count {
      before[i].is_resting(piston) and before[i].is_lamp_steady(has_bit(wanted, i))
    }

  if count > 0 {
    calms_down(before, after, piston, is_pressing, wanted, count - 1)
  }
}
