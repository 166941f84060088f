// Where the piston stops, out of all the pressures that would move the same divers.
part proofs/stops

import ./mask { Mask }
import ./pressure { Pressure }
import ./show { Cast, Diver }
import ./thresholds { ends_sunk, move_alike, reaches, tipping_point }

// How far the piston may go past the highest threshold of any diver.
const top_margin = 500

// Returns the stop that moves the same divers as `pressure` would, when those in `sunk` are on the
// bottom. An edge is 0, the limit or a threshold that would move a diver from there. A diver barely
// stirs at its exact threshold, so the stop is halfway between the edges on either side.
pub fn with_margin(divers: Cast, limit: Pressure, sunk: Mask, pressure: Pressure) -> Pressure {
  proved require pressure <= limit
  claim never panics
  claim result <= limit and move_alike(divers, sunk, result, pressure)
  claim is_halfway_if_possible(divers, limit, sunk, result)
  claim has_widest_margin(divers, limit, sunk, result)

  (below, above) = edges_around(divers, limit, sunk, pressure)

  // Between edges a pascal apart, halfway rounds down onto the lower one. That won't do if it would
  // raise a diver that's meant to stay down.
  stop = if above == below + 1 and does_any_rise_at(divers, sunk, below) {
    above
  } else {
    min((below + above) / 2, highest_sinking_pressure(divers) + top_margin)
  }

  proof halfway_is_good(divers, limit, sunk, stop, below, above)
  stop
}

// Returns the edges on either side of the pressures that move the same divers as this one.
fn edges_around(divers: Cast, limit: Pressure, sunk: Mask, pressure: Pressure) -> (Int, Int) {
  proved require pressure <= limit
  claim is_gap(divers, limit, sunk, pressure, result.0, result.1)

  var below = 0, above: Int = limit
  for lane, diver in divers {
    // The gap narrows as each diver's edge is counted.
    invariant is_gap(divers[..lane], limit, sunk, pressure, below, above)

    is_sunk = mask.has(sunk, lane)
    edge = if is_sunk { diver.rises_at } else { diver.sinks_at }
    ends_down = if is_sunk { pressure > edge } else { pressure >= edge }
    if ends_down { below = max(below, edge) } else { above = min(above, edge) }
  }

  (below, above)
}

// Returns true if a diver that's on the bottom has this as its threshold for rising.
fn does_any_rise_at(divers: Cast, sunk: Mask, pressure: Int) -> Bool {
  claim result == any lane, diver in divers { has_bit(sunk, lane) and diver.rises_at == pressure }

  for lane, diver in divers {
    if mask.has(sunk, lane) and diver.rises_at == pressure { return true }
  }

  false
}

fn highest_sinking_pressure(divers: Cast) -> Int {
  claim result == highest_threshold(divers)

  divers.max_by(diver => diver.sinks_at)?.sinks_at else 0
}

// Each stop is good for wherever the earlier ones have left the divers.
pub spec fn are_good_stops(divers: [Diver], limit: Int, sunk: Mask, plan: [Int]) -> Bool {
  stop = plan.last() else return true
  earlier = plan[..plan.size - 1]
  are_good_stops(divers, limit, sunk, earlier) and any now: Mask {
    reaches(divers, sunk, earlier, now)
      and is_halfway_if_possible(divers, limit, now, stop)
      and has_widest_margin(divers, limit, now, stop)
  }
}

// The stop is halfway between two edges, or 0.5 kPa past the highest diver's threshold if that's
// less. It's on an edge only if every pressure that moves the same divers is, and then it's the
// lowest of those.
spec fn is_halfway_if_possible(divers: [Diver], limit: Int, sunk: Mask, stop: Int) -> Bool {
  if is_edge(divers, limit, sunk, stop) {
    every other in 0..=limit {
      if move_alike(divers, sunk, stop, other) {
        is_edge(divers, limit, sunk, other) and stop <= other
      }
    }
  } else {
    any below in 0..stop {
      any above in stop + 1..=limit {
        are_neighbors(divers, limit, sunk, below, above)
          and stop == min((below + above) / 2, highest_threshold(divers) + 500)
      }
    }
  }
}

spec fn is_edge(divers: [Diver], limit: Int, sunk: Mask, pressure: Int) -> Bool {
  pressure == 0
    or pressure == limit
    or any lane, diver in divers { pressure == tipping_point(diver, has_bit(sunk, lane)) }
}

spec fn are_neighbors(divers: [Diver], limit: Int, sunk: Mask, below: Int, above: Int) -> Bool {
  is_edge(divers, limit, sunk, below)
    and is_edge(divers, limit, sunk, above)
    and every between in below + 1..above { not is_edge(divers, limit, sunk, between) }
}

spec fn highest_threshold(divers: [Diver]) -> Int {
  claim result >= 0 and every diver in divers { diver.sinks_at <= result }
  claim result == 0 or any diver in divers { diver.sinks_at == result }

  last = divers.last() else return 0
  max(highest_threshold(divers[..divers.size - 1]), last.sinks_at)
}

// No pressure that moves the same divers has more margin, unless the stop is already 0.5 kPa past
// every threshold.
spec fn has_widest_margin(divers: [Diver], limit: Int, sunk: Mask, stop: Int) -> Bool {
  is_capped = every diver in divers { stop >= diver.sinks_at + 500 }
  every rival in 0..=limit {
    every margin in 0..=limit {
      if move_alike(divers, sunk, stop, rival) and has_margin(divers, limit, sunk, rival, margin) {
        has_margin(divers, limit, sunk, stop, if is_capped { min(margin, 500) } else { margin })
      }
    }
  }
}

// The pressure is at least this far from 0, the limit and each threshold that would move a diver.
spec fn has_margin(divers: [Diver], limit: Int, sunk: Mask, pressure: Int, margin: Int) -> Bool {
  margin <= pressure <= limit - margin and every lane, diver in divers {
    (pressure - tipping_point(diver, has_bit(sunk, lane))).abs() >= margin
  }
}
