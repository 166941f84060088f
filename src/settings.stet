// The pressures that the search tries: one for each effect that a pressure can have on the divers.
import ./mask { Mask }
import ./pressure { Pressure }
import ./show { Cast, Diver }
import ./thresholds { act_alike }

// The lowest pressure that has some effect, with the divers that it forces down and those that it
// forces up. It only stands for that effect, and stops.stet chooses where the piston really goes.
pub data Setting { pressure: Pressure, sinks: Mask, raises: Mask }

fn Setting.new(divers: Cast, pressure: Pressure) -> Setting {
  claim result.pressure == pressure and result.is_true_of(divers)

  Setting {
    pressure,
    sinks: mask.of(divers, diver => pressure >= diver.sinks_at),
    raises: mask.of(divers, diver => pressure <= diver.rises_at),
  }
}

pub spec fn Setting.is_true_of(self, divers: [Diver]) -> Bool {
  every lane in 0..mask.capacity {
    has_bit(@sinks, lane) == (lane < divers.size and @pressure >= divers[lane].sinks_at)
      and has_bit(@raises, lane) == (lane < divers.size and @pressure <= divers[lane].rises_at)
  }
}

pub fn Setting.applied_to(self, sunk: Mask) -> Mask { (sunk | @sinks) & ~@raises }

// Returns true if this setting leaves the milestone's divers in their wanted places.
pub fn Setting.meets(self, sunk: Mask, milestone: Mask, wanted: Mask) -> Bool {
  (@applied_to(sunk) ^ wanted) & milestone == 0
}

pub fn Setting.forces(self) -> Mask { @sinks | @raises }

// Returns the divers that this setting forces away from their wanted places.
pub fn Setting.misplaces(self, wanted: Mask) -> Mask { (@sinks & ~wanted) | (@raises & wanted) }

// The settings are in order, and any pressure within the limit acts like one of them. So a search
// loses nothing by trying no others.
pub spec fn are_complete(settings: [Setting], divers: [Diver], limit: Int) -> Bool {
  (every setting in settings { setting.pressure <= limit and setting.is_true_of(divers) })
    and (every j in 0..settings.size {
      every i in 0..j { settings[i].pressure <= settings[j].pressure }
    })
    and every pressure in 0..=limit {
      any setting in settings { act_alike(divers, pressure, setting.pressure) }
    }
}

pub fn list(divers: Cast, limit: Pressure) -> List<Setting> {
  claim are_complete(result, divers, limit)

  // The effect changes as the pressure gets up to where a diver sinks, or past where one rises.
  changes = divers.flat_map(diver => [diver.rises_at + 1, diver.sinks_at])
  var pressures: List<Int> = changes.filter(pressure => pressure <= limit) + [0]
  pressures.sort()
  pressures.dedup()

  prove every change in changes { change > limit or pressures.has(change) }
  prove every diver in divers {
    (diver.rises_at >= limit or pressures.has(diver.rises_at + 1))
      and (diver.sinks_at > limit or pressures.has(diver.sinks_at))
  }

  settings = pressures.map(pressure => Setting(divers, pressure))
  prove every pressure in 0..=limit {
    any setting in settings { act_alike(divers, pressure, setting.pressure) }
  } by {
    at = last_up_to(pressures, pressure)
    prove every other in pressures { not pressures[at] < other <= pressure }
  }

  settings
}

// The position of the last of the pressures that's no higher than `bound`.
spec fn last_up_to(pressures: [Int], bound: Int) -> Int {
  require any pressure in pressures { pressure <= bound }
  claim 0 <= result < pressures.size and pressures[result] <= bound
  claim every at in result + 1..pressures.size { bound < pressures[at] }

  last = pressures.size - 1
  if pressures[last] <= bound { last } else { last_up_to(pressures[..last], bound) }
}
