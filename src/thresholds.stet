// What the piston does to the divers, going by their thresholds alone. These are words for claims.
// No code uses them, so the planner, the obstacles and the tank are all held to the same rule.
import ./mask { Mask }
import ./pressure { Pressure }
import ./show { Diver }

// The rule that the whole show rests on: where a diver ends up once the piston goes to a pressure.
pub spec fn ends_sunk(diver: Diver, was_sunk: Bool, pressure: Int) -> Bool {
  if was_sunk { pressure > diver.rises_at } else { pressure >= diver.sinks_at }
}

// Where a diver is once the piston has visited each pressure in turn.
pub spec fn is_sunk_after(diver: Diver, was_sunk: Bool, pressures: [Int]) -> Bool {
  last = pressures.last() else return was_sunk
  ends_sunk(diver, is_sunk_after(diver, was_sunk, pressures[..pressures.size - 1]), last)
}

// Visiting the pressures takes the divers from the arrangement `sunk` to the arrangement `wanted`.
pub spec fn reaches(divers: [Diver], sunk: Mask, pressures: [Int], wanted: Mask) -> Bool {
  every lane, diver in divers {
    is_sunk_after(diver, has_bit(sunk, lane), pressures) == has_bit(wanted, lane)
  }
}

pub spec fn are_within(pressures: [Int], limit: Int) -> Bool {
  every pressure in pressures { 0 <= pressure <= limit }
}

// No diver can tell the two pressures apart.
pub spec fn act_alike(divers: [Diver], one: Int, other: Int) -> Bool {
  every diver in divers {
    (one >= diver.sinks_at) == (other >= diver.sinks_at)
      and (one <= diver.rises_at) == (other <= diver.rises_at)
  }
}

// The two pressures take the divers from this arrangement to the same places.
pub spec fn move_alike(divers: [Diver], sunk: Mask, one: Int, other: Int) -> Bool {
  every lane, diver in divers {
    ends_sunk(diver, has_bit(sunk, lane), one) == ends_sunk(diver, has_bit(sunk, lane), other)
  }
}

// The one threshold that would move a diver from where it is.
pub spec fn tipping_point(diver: Diver, is_sunk: Bool) -> Int {
  if is_sunk { diver.rises_at } else { diver.sinks_at }
}

// The pressure would move no diver in this arrangement.
pub spec fn can_rest(divers: [Diver], sunk: Mask, pressure: Int) -> Bool {
  every lane, diver in divers {
    ends_sunk(diver, has_bit(sunk, lane), pressure) == has_bit(sunk, lane)
  }
}

// The plan reaches the arrangement within the limit, and nothing shorter does.
pub spec fn is_shortest(
  divers: [Diver],
  limit: Int,
  sunk: Mask,
  plan: [Int],
  wanted: Mask,
) -> Bool {
  are_within(plan, limit) and reaches(divers, sunk, plan, wanted) and every rival: List<Pressure> {
    if are_within(rival, limit) and reaches(divers, sunk, rival, wanted) { plan.size <= rival.size }
  }
}

pub spec fn can_reach(divers: [Diver], limit: Int, sunk: Mask, wanted: Mask) -> Bool {
  any pressures: List<Pressure> {
    are_within(pressures, limit) and reaches(divers, sunk, pressures, wanted)
  }
}
