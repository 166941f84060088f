// Rounds a plan's stops to the steps that a regulator can be set in.
//
// The nearest multiple may be over the tank's limit, or on the wrong side of a diver's threshold. A
// plan has to keep within the limit and reach its cue, so there the rounding gives way.
import ./mask { Mask }
import ./pressure { Pressure, Step }
import ./show { Cast, Diver }
import ./thresholds { are_within, is_sunk_after, reaches }

pub fn round(
  plan: [Pressure],
  step: Step,
  divers: Cast,
  limit: Pressure,
  sunk: Mask,
  wanted: Mask,
) -> List<Pressure> {
  proved require are_within(plan, limit) and reaches(divers, sunk, plan, wanted)
  claim is_rounding(result, plan, step, divers, limit, sunk, wanted)
  claim never panics

  // Rounding never strains the tank or costs a cue.
  claim are_within(result, limit) and reaches(divers, sunk, result, wanted)

  all_nearest = plan.map(stop => multiples_around(stop, step)[0])
  if works(all_nearest, divers, limit, sunk, wanted) {
    return all_nearest.map(stop => Pressure(stop))
  }

  // The last stop goes first, since it may put back a diver that rounding an earlier one disturbs.
  var rounded: List<Pressure> = copy plan
  for at, stop in reverse plan {
    // The plan works at every turn, so a stop can always stay as it is.
    invariant are_within(rounded, limit) and reaches(divers, sunk, rounded, wanted)
    invariant are_close(rounded, plan, step)

    for multiple in multiples_around(stop, step) {
      var trial: List<Int> = copy rounded
      trial[at] = multiple
      if works(trial, divers, limit, sunk, wanted) {
        rounded[at] = multiple
        break
      }
    }
  }

  rounded
}

// Returns the multiple on each side, with the nearer one first, or the lower if they're as near.
// They may be too high to be Pressures.
fn multiples_around(stop: Pressure, step: Step) -> [Int; 2] {
  claim result[0] == nearest(stop, step)
  claim every multiple in result { multiple % step == 0 and (multiple - stop).abs() < step }

  (below, above) = (stop - stop % step, stop.round_up(step))
  if stop - below <= above - stop { [below, above] } else { [above, below] }
}

fn works(stops: [Int], divers: Cast, limit: Pressure, sunk: Mask, wanted: Mask) -> Bool {
  claim result == (are_within(stops, limit) and reaches(divers, sunk, stops, wanted))

  if not stops.all(stop => 0 <= stop <= limit) { return false }
  for lane, diver in divers {
    var is_sunk = mask.has(sunk, lane)
    for done, stop in stops {
      invariant is_sunk == is_sunk_after(diver, has_bit(sunk, lane), stops[..done])

      is_sunk = if is_sunk { stop > diver.rises_at } else { stop >= diver.sinks_at }
    }

    if is_sunk != mask.has(wanted, lane) { return false }
  }

  true
}

// Every stop is at its nearest multiple, unless that plan would pass the limit or not reach the
// cue.
pub spec fn is_rounding(
  rounded: [Int],
  plan: [Int],
  step: Step,
  divers: [Diver],
  limit: Int,
  sunk: Mask,
  wanted: Mask,
) -> Bool {
  asked_for = plan.map(stop => nearest(stop, step))
  are_close(rounded, plan, step)
    and if are_within(asked_for, limit) and reaches(divers, sunk, asked_for, wanted) {
      rounded == asked_for
    }
}

// Each stop is as it was, or at a multiple that's less than a step away.
spec fn are_close(rounded: [Int], plan: [Int], step: Step) -> Bool {
  rounded.size == plan.size and every at, stop in plan {
    rounded[at] == stop or (rounded[at] % step == 0 and (rounded[at] - stop).abs() < step)
  }
}

// It may be half a step below the stop, but not half a step above.
spec fn nearest(stop: Int, step: Step) -> Int {
  claim result % step == 0 and -step <= 2 * (result - stop) < step

  (stop + (step - 1) / 2).floor_div(step) * step
}
