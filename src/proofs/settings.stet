// Why the stops have every effect, and are where NOTES.md says.
part of settings

spec fn are_edges(edges: [Int], divers: [Diver], limit: Int) -> Bool {
  top = edges.last() else return false
  edges[0] == 0
    and top == min(limit, highest_threshold(divers) + 1000)
    and (every edge in edges { edge == top or is_edge(divers, limit, edge) })
    and (every j in 0..edges.size {
      every i in 0..j { edges[i] < edges[j] }
    })
    and every diver in divers {
      (diver.sinks_at > top or edges.has(diver.sinks_at))
        and (diver.rises_at > top or edges.has(diver.rises_at))
    }
}

// The position of the last edge that's no higher than the pressure.
spec fn gap_of(edges: [Int], pressure: Int) -> Int {
  require edges.size > 0 and edges[0] <= pressure
  claim 0 <= result < edges.size and edges[result] <= pressure
  claim result == edges.size - 1 or pressure < edges[result + 1]

  if edges[edges.size - 1] <= pressure {
    edges.size - 1
  } else {
    gap_of(edges[..edges.size - 1], pressure)
  }
}

// The stops are the pressures halfway between the edges, and then the edges.
spec fn are_stops(stops: [Int], edges: [Int]) -> Bool {
  stops.size == 2 * edges.size - 1
    and (every i in 0..edges.size - 1 { stops[i] == (edges[i] + edges[i + 1]) / 2 })
    and every i in 0..edges.size { stops[edges.size - 1 + i] == edges[i] }
}

// The stop is good, or it'll be passed over for an earlier one.
spec fn is_good_or_late(divers: [Diver], limit: Int, stops: [Int], at: Int) -> Bool {
  require 0 <= at < stops.size

  is_good_stop(divers, limit, stops[at])
    or any i in 0..at { act_alike(divers, stops[at], stops[i]) }
}

proof fn stops_will_do(divers: [Diver], limit: Int, edges: [Int], stops: [Int]) {
  require are_edges(edges, divers, limit), are_stops(stops, edges)
  claim every stop in stops { stop <= limit }
  claim every pressure in 0..=limit {
    any stop in stops { act_alike(divers, pressure, stop) }
  } by {
    i = gap_of(edges, pressure)
    if i == edges.size - 1 or pressure == edges[i] {
      // The pressure is an edge, or is above them all.
      prove act_alike(divers, pressure, stops[edges.size - 1 + i])
    } else {
      prove act_alike(divers, pressure, stops[i])
    }
  }

  claim every at in 0..stops.size { is_good_or_late(divers, limit, stops, at) } by {
    if is_edge(divers, limit, stops[at]) {
      edge_is_a_last_resort(divers, limit, edges, stops, at)
    } else if at < edges.size - 1 {
      halfway_is_good(divers, limit, edges, at)
    }
  }
}

proof fn gap_is_empty(divers: [Diver], limit: Int, edges: [Int], i: Int) {
  require are_edges(edges, divers, limit), 0 <= i < edges.size - 1
  claim every diver in divers {
    not edges[i] < diver.sinks_at < edges[i + 1] and not edges[i] < diver.rises_at < edges[i + 1]
  }
}

// Above the highest threshold, the last gap is cut short at the top of the piston's travel.
proof fn last_gap(divers: [Diver], limit: Int, edges: [Int]) {
  require are_edges(edges, divers, limit), edges[edges.size - 1] < limit
  claim edges.size >= 2 and edges[edges.size - 2] == highest_threshold(divers)
}

proof fn halfway_is_good(divers: [Diver], limit: Int, edges: [Int], i: Int) {
  require are_edges(edges, divers, limit), 0 <= i < edges.size - 1

  spec stop = (edges[i] + edges[i + 1]) / 2

  require not is_edge(divers, limit, stop)

  claim is_good_stop(divers, limit, stop)

  prove is_edge(divers, limit, edges[i])
}

// The gap whose halfway point acts like a pressure that's on no edge.
spec fn gap_like(divers: [Diver], limit: Int, edges: [Int], pressure: Int) -> Int {
  require are_edges(edges, divers, limit),
    0 <= pressure <= limit,
    not is_edge(divers, limit, pressure)
  claim 0 <= result < edges.size - 1
    and edges[result] < pressure
    and edges[result] + 2 <= edges[result + 1]
  claim act_alike(divers, pressure, (edges[result] + edges[result + 1]) / 2)

  i = min(gap_of(edges, pressure), edges.size - 2)
  proof if edges[edges.size - 1] < limit { last_gap(divers, limit, edges) }
  proof gap_is_empty(divers, limit, edges, i)
  prove is_edge(divers, limit, edges[i])
  i
}

// If a pressure off the edges acts like this stop, then its gap's halfway point came earlier.
proof fn edge_is_a_last_resort(divers: [Diver], limit: Int, edges: [Int], stops: [Int], at: Int) {
  require are_edges(edges, divers, limit), are_stops(stops, edges), 0 <= at < stops.size
  require is_edge(divers, limit, stops[at])
  claim is_good_or_late(divers, limit, stops, at)

  prove every other in 0..=limit {
    if act_alike(divers, stops[at], other) and not is_edge(divers, limit, other) {
      any i in 0..at { act_alike(divers, stops[at], stops[i]) }
    }
  } by {
    i = gap_like(divers, limit, edges, other)
    if at <= i {
      // Then this stop is the foot of a gap of one pascal, whose top is a threshold in between.
      gap_is_empty(divers, limit, edges, at)
    }
  }
}

proof fn is_first_of_its_kind(settings: [Setting], new: Setting, divers: Cast) {
  require new.is_true_of(divers)
  require every other in settings {
    other.is_true_of(divers) and (other.sinks != new.sinks or other.raises != new.raises)
  }

  claim every other in settings { not act_alike(divers, new.pressure, other.pressure) } by {
    if act_alike(divers, new.pressure, other.pressure) {
      same_bits(new.sinks, other.sinks)
      same_bits(new.raises, other.raises)
    }
  }
}

pub proof fn same_bits(one: Mask, other: Mask) {
  require every lane in 0..64 { has_bit(one, lane) == has_bit(other, lane) }
  claim one == other
}
