// Where the piston stops, out of all the pressures that would move the same divers.
import ./mask { Mask }
import ./show { Diver }
import ./thresholds { move_alike, reaches, tipping_point }

// Each stop is good for wherever the earlier ones have left the divers.
pub spec fn are_good_stops(divers: [Diver], limit: Int, sunk: Mask, plan: [Int]) -> Bool {
  stop = plan.last() else return true
  earlier = plan[..plan.size - 1]
  are_good_stops(divers, limit, sunk, earlier) and any now: Mask {
    reaches(divers, sunk, earlier, now) and has_widest_margin(divers, limit, now, stop)
  }
}

// No pressure that moves the same divers has more margin, unless the stop is already 0.5 kPa past
// every threshold.
spec fn has_widest_margin(divers: [Diver], limit: Int, sunk: Mask, stop: Int) -> Bool {
  is_capped = every diver in divers { stop >= diver.sinks_at + 500 }
  every rival in 0..=limit {
    every margin in 0..=limit {
      if move_alike(divers, sunk, stop, rival) and has_margin(divers, limit, sunk, rival, margin) {
        has_margin(divers, limit, sunk, stop, if is_capped { min(margin, 500) } else { margin })
      }
    }
  }
}

// The pressure is at least this far from 0, the limit and each threshold that would move a diver.
spec fn has_margin(divers: [Diver], limit: Int, sunk: Mask, pressure: Int, margin: Int) -> Bool {
  margin <= pressure <= limit - margin and every lane, diver in divers {
    (pressure - tipping_point(diver, has_bit(sunk, lane))).abs() >= margin
  }
}
