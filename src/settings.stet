// The places where the piston may stop: one for each effect that a pressure can have on the divers.
part proofs/settings

import ./mask { Mask }
import ./pressure { Pressure }
import ./show { Cast, Diver, ends_sunk }
import ./thresholds { act_alike, is_sunk_after, is_threshold }

// How far the piston goes past the last diver's threshold, if the limit leaves room.
const top_margin = 500

// A place for the piston, with the divers that it forces down and those that it forces up. An
// edge is 0, the limit or a diver's threshold.
pub data Setting { pressure: Pressure, sinks: Mask, raises: Mask, is_on_edge: Bool }

fn Setting.new(divers: Cast, limit: Pressure, pressure: Pressure) -> Setting {
  claim result.pressure == pressure and result.is_true_of(divers)
  claim result.is_on_edge == is_edge(divers, limit, pressure)

  Setting {
    pressure,
    sinks: mask.of(divers, diver => pressure >= diver.sinks_at),
    raises: mask.of(divers, diver => pressure <= diver.rises_at),
    is_on_edge: pressure == 0
      or pressure == limit
      or divers.any(diver => pressure == diver.sinks_at or pressure == diver.rises_at),
  }
}

pub spec fn Setting.is_true_of(self, divers: [Diver]) -> Bool {
  every lane in 0..mask.capacity {
    has_bit(@sinks, lane) == (lane < divers.size and @pressure >= divers[lane].sinks_at)
      and has_bit(@raises, lane) == (lane < divers.size and @pressure <= divers[lane].rises_at)
  }
}

pub fn Setting.applied_to(self, sunk: Mask) -> Mask { (sunk | @sinks) & ~@raises }

// Returns true if this setting leaves the milestone's divers in their wanted places.
pub fn Setting.meets(self, sunk: Mask, milestone: Mask, wanted: Mask) -> Bool {
  (@applied_to(sunk) ^ wanted) & milestone == 0
}

pub fn Setting.forces(self) -> Mask { @sinks | @raises }

// Returns the divers that this setting forces away from their wanted places.
pub fn Setting.misplaces(self, wanted: Mask) -> Mask { (@sinks & ~wanted) | (@raises & wanted) }

// The settings are in order, and any pressure within the limit acts like one of them. So a search
// loses nothing by trying no others.
pub spec fn are_complete(settings: [Setting], divers: [Diver], limit: Int) -> Bool {
  (every setting in settings { setting.pressure <= limit and setting.is_true_of(divers) })
    and (every j in 0..settings.size {
      every i in 0..j { settings[i].pressure <= settings[j].pressure }
    })
    and every pressure in 0..=limit {
      any setting in settings { act_alike(divers, pressure, setting.pressure) }
    }
}

// Where the piston may ever stop. It's on a threshold only if no pressure off them acts like it,
// and `keeps_off_edges` narrows that for each plan. Otherwise it's halfway between two, or 0.5 kPa
// past the highest diver's if that's less.
pub spec fn is_good_stop(divers: [Diver], limit: Int, stop: Int) -> Bool {
  if is_edge(divers, limit, stop) {
    every other in 0..=limit {
      if act_alike(divers, stop, other) { is_edge(divers, limit, other) }
    }
  } else {
    any below in 0..stop {
      any above in stop + 1..=limit {
        are_neighbors(divers, limit, below, above)
          and stop == min((below + above) / 2, highest_threshold(divers) + 500)
      }
    }
  }
}

// The plan stops on a threshold only where no pressure off them would leave the divers in the same
// places, given where they are by then.
pub spec fn keeps_off_edges(divers: [Diver], limit: Int, sunk: Mask, plan: [Int]) -> Bool {
  stop = plan.last() else return true
  earlier = plan[..plan.size - 1]
  keeps_off_edges(divers, limit, sunk, earlier) and every other in 0..=limit {
    if is_edge(divers, limit, stop) and not is_edge(divers, limit, other) {
      any lane, diver in divers {
        was_sunk = is_sunk_after(diver, has_bit(sunk, lane), earlier)
        ends_sunk(diver, was_sunk, other) != ends_sunk(diver, was_sunk, stop)
      }
    }
  }
}

pub spec fn is_edge(divers: [Diver], limit: Int, pressure: Int) -> Bool {
  pressure == 0 or pressure == limit or is_threshold(divers, pressure)
}

spec fn are_neighbors(divers: [Diver], limit: Int, below: Int, above: Int) -> Bool {
  is_edge(divers, limit, below)
    and is_edge(divers, limit, above)
    and every between in below + 1..above { not is_edge(divers, limit, between) }
}

spec fn highest_threshold(divers: [Diver]) -> Int {
  claim result >= 0 and every diver in divers { diver.sinks_at <= result }
  claim result == 0 or any diver in divers { diver.sinks_at == result }

  last = divers.last() else return 0
  max(highest_threshold(divers[..divers.size - 1]), last.sinks_at)
}

pub fn list(divers: Cast, limit: Pressure) -> List<Setting> {
  claim are_complete(result, divers, limit)
  claim every setting in result { is_good_stop(divers, limit, setting.pressure) }
  claim every setting in result {
    setting.is_on_edge == is_edge(divers, limit, setting.pressure)
  }

  stops = candidates(divers, limit)
  var settings = List<Setting>()
  for done, pressure in stops {
    invariant every setting in settings { setting.pressure <= limit and setting.is_true_of(divers) }
    invariant every setting in settings { is_good_stop(divers, limit, setting.pressure) }

    invariant every i in 0..done {
      any setting in settings { act_alike(divers, stops[i], setting.pressure) }
    }

    setting = Setting(divers, limit, pressure)
    if not settings.any(other => other.sinks == setting.sinks and other.raises == setting.raises) {
      proof is_first_of_its_kind(settings, setting, divers)
      settings.push(setting)
    }
  }

  settings.sort_by(setting => setting.pressure)
  settings
}

// A diver barely stirs at its exact threshold. So the pressures halfway between two edges come
// first, and an edge itself is used only if none of them has the same effect.
fn candidates(divers: Cast, limit: Pressure) -> List<Pressure> {
  claim every stop in result { stop <= limit }
  claim every pressure in 0..=limit {
    any stop in result { act_alike(divers, pressure, stop) }
  }

  claim every i in 0..result.size { is_good_or_late(divers, limit, result, i) }

  edges = edges_of(divers, limit)
  halfway: List<Pressure> = List.filled_by(edges.size - 1, i => (edges[i] + edges[i + 1]) / 2)
  proof stops_will_do(divers, limit, edges, halfway + edges)
  halfway + edges
}

// Returns 0, the thresholds that the piston can reach, and the top of its travel, in order.
fn edges_of(divers: Cast, limit: Pressure) -> List<Pressure> {
  claim are_edges(result, divers, limit)

  levels = divers.flat_map(diver => [diver.rises_at, diver.sinks_at])
  prove every diver in divers { levels.has(diver.rises_at) and levels.has(diver.sinks_at) }
  prove every level in levels { is_threshold(divers, level) }
  prove (levels.max() else 0) == highest_threshold(divers)
  top = min(limit, (levels.max() else 0) + 2 * top_margin)
  var edges: List<Pressure> = levels.filter(level => level < top) + [0, top]
  edges.sort()
  edges.dedup()
  prove every level in levels { level > top or edges.has(level) }
  prove edges.has(0) and edges.has(top) and every edge in edges { edge <= top }
  prove every edge in edges { edge == 0 or edge == top or levels.has(edge) }
  edges
}
