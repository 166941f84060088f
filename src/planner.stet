// Finds the fewest pressure changes that turn one arrangement of the divers into another.
//
// The search is breadth first over bit masks, and runs backward from the cue. Going forward, it
// could meet all 2^n arrangements. But a diver ends up wherever the last pressure that forced it
// put it. So going backward, all that matters is the mask of the divers that are still *open*,
// which no later change forces. There are only a few such masks for each diver.
import ./mask { Mask }
import ./pressure { Pressure }
import ./settings { Setting }
import ./show { Cast, Diver }
import ./thresholds { are_within, is_sunk_after, reaches }

// There's one setting for each effect that a pressure within the limit can have, lowest first.
pub type Planner {
  pub readonly divers: Cast,
  pub readonly limit: Pressure,
  settings: List<Setting>,
}
  claim settings.are_complete(@settings, @divers, @limit)

pub fn Planner.new(divers: Cast, limit: Pressure) -> Planner {
  claim result.divers == divers and result.limit == limit

  Planner { divers, limit, settings: settings.list(divers, limit) }
}

// Returns the pressures to visit in order, or none if no pressures within the limit would do. The
// divers in `sunk` start on the bottom, and all of them are at rest under `pressure`.
pub fn Planner.plan(self, pressure: Pressure, sunk: Mask, wanted: Mask) -> List<Pressure>? {
  claim if result is some(goals) {
    are_within(goals, @limit) and reaches(@divers, sunk, goals, wanted)
  }

  milestones = try @search(sunk, wanted)
  var plan = List<Pressure>(), pressure_now = pressure, sunk_now = sunk
  for done, milestone in milestones {
    invariant plan.size == done and are_within(plan, @limit)
    invariant reaches(@divers, sunk, plan, sunk_now)
    invariant if done == 0 {
      sunk_now == sunk
    } else {
      (sunk_now ^ wanted) & milestones[done - 1] == 0
    }

    // The search tried only the extremes, which can send divers up and down for nothing.
    gentlest = @settings
        .filter(setting => (setting.applied_to(sunk_now) ^ wanted) & milestone == 0)
        .min_by(setting => (setting.pressure - pressure_now).abs())
      else panic("the search found a setting for each milestone")
    plan.push(gentlest.pressure)
    pressure_now = gentlest.pressure
    sunk_now = gentlest.applied_to(sunk_now)
  }

  plan
}

// The divers in `open` have to be in place before the change that leads to the node at `next`.
data Node { open: Mask, next: Size? }

// Returns a milestone for each change of a shortest plan: the divers that have to be in their
// wanted places once that change is made.
fn Planner.search(self, sunk: Mask, wanted: Mask) -> List<Mask>? {
  claim if result is some(milestones) {
    if milestones.last() is some(last) {
      is_everyone(last, @divers)
    } else {
      reaches(@divers, sunk, [], wanted)
    }
  }

  everyone = mask.of(@divers, _ => true)
  var queue: List<Node> = [Node { open: everyone, next: none }], seen = Set.of([everyone]), head = 0
  while head < queue.size {
    invariant queue.size > 0 and queue[0].open == everyone and is_tree(queue)

    open = queue[head].open
    if (sunk ^ wanted) & open == 0 { return milestones_after(queue, head) }

    // A shortest plan goes up and down by turns, and it still works if a peak is made higher or a
    // dip lower, so long as that misplaces no open diver. So only those two extremes are tried.
    lowest = @settings.first_where(setting => setting.misplaces(wanted) & open == 0)
    highest = @settings.last_where(setting => setting.misplaces(wanted) & open == 0)
    for extreme in [lowest, highest] {
      setting = extreme else continue
      still_open = open & ~(setting.sinks | setting.raises)
      if seen.add(still_open) { queue.push(Node { open: still_open, next: head }) }
    }

    head += 1
  }

  none
}

fn milestones_after(nodes: [Node], first: Size) -> List<Mask> {
  proved require first < nodes.size and is_tree(nodes)
  claim (result.last() else nodes[first].open) == nodes[0].open

  var milestones = List<Mask>(), at = first
  while nodes[at].next is some(next) {
    invariant at < nodes.size and (milestones.last() else nodes[first].open) == nodes[at].open

    milestones.push(nodes[next].open)
    at = next
  }

  milestones
}

spec fn is_everyone(open: Mask, divers: [Diver]) -> Bool {
  every lane in 0..mask.capacity { has_bit(open, lane) == (lane < divers.size) }
}

// Every node leads to an earlier one, and so in the end to the first, which is the cue.
spec fn is_tree(nodes: [Node]) -> Bool {
  every at, node in nodes {
    if node.next is some(next) { next < at } else { at == 0 }
  }
}
