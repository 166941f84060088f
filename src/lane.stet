// One diver and its lamp, stepped in fixed point.
//
// A bubble feels the piston and the water above it. So a diver that starts to sink gets heavier as
// it goes, and can't come back until the piston has eased by the depth of its lane. Each lane's
// floor is set at the depth that gives its diver the two thresholds in the show.
import ./pressure { Pressure }
import ./show { Diver }

// A depth is measured by the pressure of that much water, so a pascal is about 0.1 mm. Depths and
// speeds have 24 bits of fraction, which keeps even the faintest pull from rounding to nothing.
const pascal = 1 << 24
const deepest = pressure.highest * pascal

const atmosphere = 101_325
const gravity = 38       // 9.8 m/s², in pascals of depth per tick per tick
const drag_divisor = 64  // The water takes this fraction of a diver's speed in each tick.

pub const full_glow = 256
const fade_per_tick = 16

pub type Depth = Int where 0 <= it <= deepest
type Speed = Int where -deepest <= it <= deepest  // It's per tick, and positive going down.
type Glow = Int where 0 <= it <= full_glow

pub type Lane {
  pub readonly diver: Diver,
  pub readonly depth: Depth = 0,
  pub readonly speed: Speed = 0,
  pub readonly glow: Glow = 0,
}
  // A diver stays in the water, and stops dead at the surface and the floor.
  claim @depth <= floor_depth(@diver)
  claim if @depth == 0 or @depth == floor_depth(@diver) { @speed == 0 }

pub fn Lane.new(diver: Diver) -> Lane { Lane { diver } }

// A diver would hang still at exactly its neutral pressure. So that's put a quarter of a pascal
// inside each threshold, where no whole pressure can land on it.
pub fn floor_depth(diver: Diver) -> Depth {
  claim result > 0  // So no diver is both afloat and sunk.

  (diver.sinks_at - diver.rises_at) * pascal - pascal / 2
}

// How far the pressure on the bubble is above neutral. The diver is heavy if this is positive.
fn Lane.squeeze(self, piston: Pressure) -> Int {
  (piston - @diver.sinks_at) * pascal + pascal / 4 + @depth
}

pub fn Lane.is_heavy(self, piston: Pressure) -> Bool { @squeeze(piston) > 0 }

pub fn Lane.is_afloat(self) -> Bool { @depth == 0 }

pub fn Lane.is_sunk(self) -> Bool { @depth == floor_depth(@diver) }

pub fn Lane.is_in_place(self, is_wanted_down: Bool) -> Bool {
  if is_wanted_down { @is_sunk() } else { @is_afloat() }
}

// Returns true if the diver is held against the surface or the floor.
pub fn Lane.is_resting(self, piston: Pressure) -> Bool {
  claim result
    == ((@is_afloat() and piston < @diver.sinks_at) or (@is_sunk() and piston > @diver.rises_at))

  @is_in_place(@is_heavy(piston))
}

// The diver is at rest, or is moving the way that the piston is, which is past its threshold. So it
// can't be hanging or swinging in mid-water.
pub spec fn Lane.keeps_up(self, piston: Pressure, is_pressing: Bool) -> Bool {
  @is_resting(piston)
    or if is_pressing {
      piston >= @diver.sinks_at and @speed >= 0
    } else {
      piston <= @diver.rises_at and @speed <= 0
    }
}

// How far the diver has yet to go under this pressure.
pub spec fn Lane.way_left(self, piston: Pressure) -> Int {
  if piston >= @diver.sinks_at {
    floor_depth(@diver) - @depth
  } else if piston <= @diver.rises_at {
    @depth
  } else {
    0
  }
}

// Moves the diver for one tick.
pub fn Lane.swim(edit self, piston: Pressure) {
  claim @diver == old @diver and @glow == old @glow
  claim if (old self).is_resting(piston) { @depth == old @depth }
  claim never panics

  // Rounding never stalls a diver that's on its way.
  claim every is_pressing: Bool {
    if (old self).keeps_up(piston, is_pressing) {
      @keeps_up(piston, is_pressing)
        and ((old self).is_resting(piston) or @way_left(piston) < (old self).way_left(piston))
    }
  }

  if @is_resting(piston) { return }

  // By Boyle's law, the bubble has lost squeeze / absolute of the lift that would hold the diver.
  absolute = atmosphere + piston + @depth / pascal
  speed = @speed - @speed / drag_divisor + gravity * @squeeze(piston) / absolute
  depth = @depth + speed
  floor = floor_depth(@diver)
  if 0 < depth < floor {
    @depth = depth
    @speed = speed
  } else {
    @depth = if depth <= 0 { 0 } else { floor }
    @speed = 0
  }
}

// The lamp is meant to be lit while its diver is in the place that the cue wants.
fn Lane.glow_goal(self, is_wanted_down: Bool) -> Glow {
  if @is_in_place(is_wanted_down) { full_glow } else { 0 }
}

pub fn Lane.is_lamp_steady(self, is_wanted_down: Bool) -> Bool {
  @glow == @glow_goal(is_wanted_down)
}

// How far the diver and its lamp are from being still. The lamp may start over whenever the diver
// moves, so the least move counts for more than a whole fade.
pub spec fn Lane.unrest(self, piston: Pressure, is_wanted_down: Bool) -> Int {
  claim result >= 0

  @way_left(piston) * (full_glow + 1) + (@glow_goal(is_wanted_down) - @glow).abs()
}

// Brightens or dims the lamp for one tick.
pub fn Lane.fade(edit self, is_wanted_down: Bool) {
  claim @diver == old @diver and @depth == old @depth and @speed == old @speed

  @glow += (@glow_goal(is_wanted_down) - @glow).clamp(-fade_per_tick, fade_per_tick)
}
