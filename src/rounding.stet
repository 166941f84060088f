// Rounds a plan's stops to the steps that a regulator can be set in.
//
// The nearest multiple may be over the tank's limit, or on the wrong side of a diver's threshold. A
// plan has to keep within the limit and reach its cue, so there the rounding gives way.
import ./mask { Mask }
import ./pressure { Pressure, Step }
import ./show { Cast }

// The plan takes the divers from `sunk` to `wanted` within the limit, and so does the result.
pub fn round(
  plan: [Pressure],
  step: Step,
  divers: Cast,
  limit: Pressure,
  sunk: Mask,
  wanted: Mask,
) -> List<Pressure> {
  all_nearest = plan.map(stop => multiples_around(stop, step)[0])
  if works(all_nearest, divers, limit, sunk, wanted) {
    return all_nearest.map(stop => Pressure(stop))
  }

  // The last stop goes first, since it may put back a diver that rounding an earlier one disturbs.
  var rounded: List<Pressure> = copy plan
  for at, stop in reverse plan {
    for multiple in multiples_around(stop, step) {
      var trial: List<Int> = copy rounded
      trial[at] = multiple
      if works(trial, divers, limit, sunk, wanted) {
        rounded[at] = multiple
        break
      }
    }
  }

  rounded
}

// Returns the multiple on each side, with the nearer one first, or the lower if they're as near.
// They may be too high to be Pressures.
fn multiples_around(stop: Pressure, step: Step) -> [Int; 2] {
  (below, above) = (stop - stop % step, stop.round_up(step))
  if stop - below <= above - stop { [below, above] } else { [above, below] }
}

// Returns true if the stops are within the limit, and take the divers from `sunk` to `wanted`.
fn works(stops: [Int], divers: Cast, limit: Pressure, sunk: Mask, wanted: Mask) -> Bool {
  if not stops.all(stop => 0 <= stop <= limit) { return false }
  for lane, diver in divers {
    var is_sunk = mask.has(sunk, lane)
    for stop in stops {
      is_sunk = if is_sunk { stop > diver.rises_at } else { stop >= diver.sinks_at }
    }

    if is_sunk != mask.has(wanted, lane) { return false }
  }

  true
}
