// Finds the fewest pressure changes that turn one arrangement of the divers into another.
//
// The search is breadth first over bit masks, and runs backward from the cue. Going forward, it
// could meet all 2^n arrangements. But a diver ends up wherever the last pressure that forced it
// put it. So going backward, all that matters is the mask of the divers that are still *open*,
// which no later change forces. There are only a few such masks for each diver.
import ./mask { Mask }
import ./pressure { Pressure }
import ./show { Cast, Diver }
import ./thresholds { are_within, is_sunk_after, reaches }

// How far the piston goes past the last diver's threshold, if the limit leaves room.
const top_margin = 500

// A place for the piston, with the divers that it forces down and those that it forces up.
data Setting { pressure: Pressure, sinks: Mask, raises: Mask }

fn Setting.new(divers: Cast, pressure: Pressure) -> Setting {
  claim result.pressure == pressure and result.is_true_of(divers)

  Setting {
    pressure,
    sinks: mask.of(divers, diver => pressure >= diver.sinks_at),
    raises: mask.of(divers, diver => pressure <= diver.rises_at),
  }
}

spec fn Setting.is_true_of(self, divers: [Diver]) -> Bool {
  every lane in 0..mask.capacity {
    has_bit(@sinks, lane) == (lane < divers.size and @pressure >= divers[lane].sinks_at)
      and has_bit(@raises, lane) == (lane < divers.size and @pressure <= divers[lane].rises_at)
  }
}

fn Setting.applied_to(self, sunk: Mask) -> Mask { (sunk | @sinks) & ~@raises }

// Returns the divers that this setting forces away from their wanted places.
fn Setting.misplaces(self, wanted: Mask) -> Mask { (@sinks & ~wanted) | (@raises & wanted) }

// There's one setting for each effect that a pressure within the limit can have, lowest first.
pub type Planner {
  pub readonly divers: Cast,
  pub readonly limit: Pressure,
  settings: List<Setting>,
}
  claim every setting in @settings { setting.pressure <= @limit and setting.is_true_of(@divers) }

pub fn Planner.new(divers: Cast, limit: Pressure) -> Planner {
  claim result.divers == divers and result.limit == limit

  levels = divers.flat_map(diver => [diver.rises_at, diver.sinks_at])
  top = min(limit, (levels.max() else 0) + 2 * top_margin)
  var edges = levels.filter(level => level < top) + [0, top]
  edges.sort()
  edges.dedup()

  // A diver barely stirs at its exact threshold. So the pressures halfway between two edges come
  // first, and an edge itself is used only if none of them has the same effect.
  halfway = List.filled_by(edges.size - 1, i => (edges[i] + edges[i + 1]) / 2)
  var settings = List<Setting>()
  for pressure in halfway + edges {
    setting = Setting(divers, pressure)
    if not settings.any(other => other.sinks == setting.sinks and other.raises == setting.raises) {
      settings.push(setting)
    }
  }

  settings.sort_by(setting => setting.pressure)
  Planner { divers, limit, settings }
}

// Returns the pressures to visit in order, or none if no pressures within the limit would do. The
// divers in `sunk` start on the bottom, and all of them are at rest under `pressure`.
pub fn Planner.plan(self, pressure: Pressure, sunk: Mask, wanted: Mask) -> List<Pressure>? {
  claim if result is some(goals) {
    are_within(goals, @limit) and reaches(@divers, sunk, goals, wanted)
  }

  milestones = try @search(sunk, wanted)
  var plan = List<Pressure>(), pressure_now = pressure, sunk_now = sunk
  for done, milestone in milestones {
    invariant plan.size == done and are_within(plan, @limit)
    invariant reaches(@divers, sunk, plan, sunk_now)
    invariant if done == 0 {
      sunk_now == sunk
    } else {
      (sunk_now ^ wanted) & milestones[done - 1] == 0
    }

    // The search tried only the extremes, which can send divers up and down for nothing.
    gentlest = @settings
        .filter(setting => (setting.applied_to(sunk_now) ^ wanted) & milestone == 0)
        .min_by(setting => (setting.pressure - pressure_now).abs())
      else panic("the search found a setting for each milestone")
    plan.push(gentlest.pressure)
    pressure_now = gentlest.pressure
    sunk_now = gentlest.applied_to(sunk_now)
  }

  plan
}

// The divers in `open` have to be in place before the change that leads to the node at `next`.
data Node { open: Mask, next: Size? }

// Returns a milestone for each change of a shortest plan: the divers that have to be in their
// wanted places once that change is made.
fn Planner.search(self, sunk: Mask, wanted: Mask) -> List<Mask>? {
  claim if result is some(milestones) {
    if milestones.last() is some(last) {
      is_everyone(last, @divers)
    } else {
      reaches(@divers, sunk, [], wanted)
    }
  }

  everyone = mask.of(@divers, _ => true)
  var queue: List<Node> = [Node { open: everyone, next: none }], seen = Set.of([everyone]), head = 0
  while head < queue.size {
    invariant queue.size > 0 and queue[0].open == everyone and is_tree(queue)

    open = queue[head].open
    if (sunk ^ wanted) & open == 0 { return milestones_after(queue, head) }

    // A shortest plan goes up and down by turns, and it still works if a peak is made higher or a
    // dip lower, so long as that misplaces no open diver. So only those two extremes are tried.
    lowest = @settings.first_where(setting => setting.misplaces(wanted) & open == 0)
    highest = @settings.last_where(setting => setting.misplaces(wanted) & open == 0)
    for extreme in [lowest, highest] {
      setting = extreme else continue
      still_open = open & ~(setting.sinks | setting.raises)
      if seen.add(still_open) { queue.push(Node { open: still_open, next: head }) }
    }

    head += 1
  }

  none
}

fn milestones_after(nodes: [Node], first: Size) -> List<Mask> {
  proved require first < nodes.size and is_tree(nodes)
  claim (result.last() else nodes[first].open) == nodes[0].open

  var milestones = List<Mask>(), at = first
  while nodes[at].next is some(next) {
    invariant at < nodes.size and (milestones.last() else nodes[first].open) == nodes[at].open

    milestones.push(nodes[next].open)
    at = next
  }

  milestones
}

spec fn is_everyone(open: Mask, divers: [Diver]) -> Bool {
  every lane in 0..mask.capacity { has_bit(open, lane) == (lane < divers.size) }
}

// Every node leads to an earlier one, and so in the end to the first, which is the cue.
spec fn is_tree(nodes: [Node]) -> Bool {
  every at, node in nodes {
    if node.next is some(next) { next < at } else { at == 0 }
  }
}
