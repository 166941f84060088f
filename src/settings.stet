// The places where the piston may stop: one for each effect that a pressure can have on the divers.
import ./mask { Mask }
import ./pressure { Pressure }
import ./show { Cast, Diver }
import ./thresholds { act_alike, is_threshold }

// How far the piston goes past the last diver's threshold, if the limit leaves room.
const top_margin = 500

// A place for the piston, with the divers that it forces down and those that it forces up.
pub data Setting { pressure: Pressure, sinks: Mask, raises: Mask }

fn Setting.new(divers: Cast, pressure: Pressure) -> Setting {
  claim result.pressure == pressure and result.is_true_of(divers)

  Setting {
    pressure,
    sinks: mask.of(divers, diver => pressure >= diver.sinks_at),
    raises: mask.of(divers, diver => pressure <= diver.rises_at),
  }
}

pub spec fn Setting.is_true_of(self, divers: [Diver]) -> Bool {
  every lane in 0..mask.capacity {
    has_bit(@sinks, lane) == (lane < divers.size and @pressure >= divers[lane].sinks_at)
      and has_bit(@raises, lane) == (lane < divers.size and @pressure <= divers[lane].rises_at)
  }
}

pub fn Setting.applied_to(self, sunk: Mask) -> Mask { (sunk | @sinks) & ~@raises }

// Returns true if this setting leaves the milestone's divers in their wanted places.
pub fn Setting.meets(self, sunk: Mask, milestone: Mask, wanted: Mask) -> Bool {
  (@applied_to(sunk) ^ wanted) & milestone == 0
}

pub fn Setting.forces(self) -> Mask { @sinks | @raises }

// Returns the divers that this setting forces away from their wanted places.
pub fn Setting.misplaces(self, wanted: Mask) -> Mask { (@sinks & ~wanted) | (@raises & wanted) }

// The settings are in order, and any pressure within the limit acts like one of them. So a search
// loses nothing by trying no others.
pub spec fn are_complete(settings: [Setting], divers: [Diver], limit: Int) -> Bool {
  (every setting in settings { setting.pressure <= limit and setting.is_true_of(divers) })
    and (every j in 0..settings.size {
      every i in 0..j { settings[i].pressure <= settings[j].pressure }
    })
    and every pressure in 0..=limit {
      any setting in settings { act_alike(divers, pressure, setting.pressure) }
    }
}

pub fn list(divers: Cast, limit: Pressure) -> List<Setting> {
  claim are_complete(result, divers, limit)

  stops = candidates(divers, limit)
  var settings = List<Setting>()
  for done, pressure in stops {
    invariant every setting in settings { setting.pressure <= limit and setting.is_true_of(divers) }
    invariant every i in 0..done {
      any setting in settings { act_alike(divers, stops[i], setting.pressure) }
    }

    setting = Setting(divers, pressure)
    if not settings.any(other => other.sinks == setting.sinks and other.raises == setting.raises) {
      settings.push(setting)
    }
  }

  settings.sort_by(setting => setting.pressure)
  settings
}

// A diver barely stirs at its exact threshold. So the pressures halfway between two edges come
// first, and an edge itself is used only if none of them has the same effect.
fn candidates(divers: Cast, limit: Pressure) -> List<Pressure> {
  claim every stop in result { stop <= limit }
  claim every pressure in 0..=limit {
    any stop in result { act_alike(divers, pressure, stop) }
  }

  edges = edges_of(divers, limit)
  halfway: List<Pressure> = List.filled_by(edges.size - 1, i => (edges[i] + edges[i + 1]) / 2)
  spec stops = halfway + edges
  prove every pressure in 0..=limit {
    any stop in stops { act_alike(divers, pressure, stop) }
  } by {
    i = gap_of(edges, pressure)
    if i == edges.size - 1 or pressure == edges[i] {
      prove act_alike(divers, pressure, stops[halfway.size + i])
    } else {
      prove act_alike(divers, pressure, stops[i])
    }
  }

  halfway + edges
}

// Returns 0, the thresholds that the piston can reach, and the top of its travel, in order.
fn edges_of(divers: Cast, limit: Pressure) -> List<Pressure> {
  claim are_edges(result, divers, limit)

  levels = divers.flat_map(diver => [diver.rises_at, diver.sinks_at])
  prove every diver in divers { levels.has(diver.rises_at) and levels.has(diver.sinks_at) }
  top = min(limit, (levels.max() else 0) + 2 * top_margin)
  var edges: List<Pressure> = levels.filter(level => level < top) + [0, top]
  prove every level in levels { level > top or edges.has(level) }
  edges.sort()
  prove every level in levels { level > top or edges.has(level) }
  edges.dedup()
  prove every level in levels { level > top or edges.has(level) }
  prove edges.has(0) and edges.has(top) and every edge in edges { edge <= top }
  edges
}

spec fn are_edges(edges: [Int], divers: [Diver], limit: Int) -> Bool {
  top = edges.last() else return false
  edges[0] == 0
    and top <= limit
    and (every j in 0..edges.size {
      every i in 0..j { edges[i] < edges[j] }
    })
    and every diver in divers {
      (top == limit or diver.sinks_at < top)
        and (diver.sinks_at > top or edges.has(diver.sinks_at))
        and (diver.rises_at > top or edges.has(diver.rises_at))
    }
}

// The position of the last edge that's no higher than the pressure.
spec fn gap_of(edges: [Int], pressure: Int) -> Int {
  require edges.size > 0 and edges[0] <= pressure
  claim 0 <= result < edges.size and edges[result] <= pressure
  claim result == edges.size - 1 or pressure < edges[result + 1]

  if edges[edges.size - 1] <= pressure {
    edges.size - 1
  } else {
    gap_of(edges[..edges.size - 1], pressure)
  }
}
