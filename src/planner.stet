// Finds the fewest pressure changes that turn one arrangement of the divers into another.
//
// The search is breadth first over bit masks, and runs backward from the cue. Going forward, it
// could meet all 2^n arrangements. But a diver ends up wherever the last pressure that forced it
// put it. So going backward, all that matters is the mask of the divers that are still *open*,
// which no later change forces. There are only a few such masks for each diver.
part proofs/planner

import ./mask { Mask }
import ./pressure { Pressure }
import ./settings { Setting }
import ./show { Cast, Diver }
import ./stops { are_good_stops }
import ./thresholds {
  act_alike, are_within, can_reach, can_rest, ends_sunk, is_shortest, is_sunk_after, reaches,
}

// There's one setting for each effect that a pressure within the limit can have, lowest first.
pub type Planner {
  pub readonly divers: Cast,
  pub readonly limit: Pressure,
  settings: List<Setting>,
}
  claim settings.are_complete(@settings, @divers, @limit)

pub fn Planner.new(divers: Cast, limit: Pressure) -> Planner {
  claim result.divers == divers and result.limit == limit

  Planner { divers, limit, settings: settings.list(divers, limit) }
}

// Returns the pressures to visit in order, or none if no pressures within the limit would do. The
// divers in `sunk` start on the bottom, and all of them are at rest under `pressure`.
pub fn Planner.plan(self, pressure: Pressure, sunk: Mask, wanted: Mask) -> List<Pressure>? {
  proved require can_rest(@divers, sunk, pressure)
  claim never panics except [Queue.add]  // That's only if its Set has billions of masks.
  claim terminates
  claim if result is some(found) { is_shortest(@divers, @limit, sunk, found, wanted) }
  claim if result is none { not can_reach(@divers, @limit, sunk, wanted) }
  claim if result is some(found) { are_good_stops(@divers, @limit, sunk, found) }

  milestones = try @search(proof_only(pressure), sunk, wanted)
  var plan = List<Pressure>(), pressure_now = pressure, sunk_now = sunk
  for done, milestone in milestones {
    // Each milestone takes one stop, so the plan is as short as the search found.
    invariant plan.size == done and are_within(plan, @limit)
    invariant are_good_stops(@divers, @limit, sunk, plan)
    invariant reaches(@divers, sunk, plan, sunk_now)
    invariant if done == 0 {
      sunk_now == sunk
    } else {
      (sunk_now ^ wanted) & milestones[done - 1] == 0
    }

    spec astray = if done == 0 { sunk ^ wanted } else { ~milestones[done - 1] }
    proof can_be_met(self, astray, sunk_now, milestone, wanted)
    setting = @nearest_setting(pressure_now, sunk_now, milestone, wanted)
    pressure_now = stops.with_margin(@divers, @limit, sunk_now, setting.pressure)
    plan.push(pressure_now)
    sunk_now = setting.applied_to(sunk_now)
  }

  plan
}

// Returns the nearest setting that puts the milestone's divers in their wanted places. The search
// tried only the extremes, which can send divers up and down for nothing.
//
// The piston doesn't stop at a setting's own pressure, but the nearest setting still gives the
// nearest stop. More pressure can only leave more divers sunk, so the pressures that meet the
// milestone form one unbroken range. The piston is outside it, or a shortest plan wouldn't need
// this change. So the nearest setting is in the run of pressures at the near end that all move the
// same divers, and `stops.with_margin` never leaves that run.
fn Planner.nearest_setting(
  self,
  pressure: Pressure,
  sunk: Mask,
  milestone: Mask,
  wanted: Mask,
) -> Setting {
  proved require any setting in @settings { setting.meets(sunk, milestone, wanted) }
  claim never panics
  claim @settings.has(result) and result.meets(sunk, milestone, wanted)
  claim every setting in @settings {
    if setting.meets(sunk, milestone, wanted) {
      (result.pressure - pressure).abs() <= (setting.pressure - pressure).abs()
    }
  }

  candidates = @settings.filter(setting => setting.meets(sunk, milestone, wanted))
  candidates.min_by(setting => (setting.pressure - pressure).abs())
    else panic("the search found a setting for each milestone")
}

// Returns a milestone for each change of a shortest plan: the divers that have to be in their
// wanted places once that change is made.
fn Planner.search(self, start: ProofOnly<Int>, sunk: Mask, wanted: Mask) -> List<Mask>? {
  proved require can_rest(@divers, sunk, start)
  claim if result is some(milestones) {
    if milestones.last() is some(last) {
      is_everyone(last, @divers)
    } else {
      reaches(@divers, sunk, [], wanted)
    }
  }

  claim every rival: List<Pressure> {
    if are_within(rival, @limit) and reaches(@divers, sunk, rival, wanted) {
      result is some(milestones) and milestones.size <= rival.size
    }
  }

  claim if result is some(milestones) { @can_follow(sunk ^ wanted, milestones, wanted) }

  everyone = mask.of(@divers, _ => true)
  var queue = Queue(everyone)
  while queue.head < queue.nodes.size {
    invariant every node in queue.nodes { node.open & ~everyone == 0 }

    // Any rival plan can be followed back through the finished nodes, so none is shorter.
    invariant every at in 0..queue.head { @is_expanded(queue.nodes, queue.nodes[at], sunk, wanted) }

    // Each link is a change that a setting can make, so the milestones can all be met.
    invariant @has_true_links(queue.nodes, wanted)
    decreases Size.largest() - queue.head

    node = queue.nodes[queue.head]
    if (sunk ^ wanted) & node.open == 0 {
      proof none_is_shorter(self, start, sunk, queue, wanted)
      milestones = queue.milestones()

      // The links from here to the cue are a plan that the piston can follow.
      proof links_can_be_followed(self, queue, sunk, milestones, wanted)
      return milestones
    }

    proof is_unfinished(@divers, sunk, node.open, everyone, wanted)
    [before_dip, before_peak] = @steps_back(node.open, wanted)
    queue.add(before_dip)
    queue.add(before_peak)
    queue.head += 1
  }

  proof none_is_shorter(self, start, sunk, queue, wanted)
  none
}

// Returns the divers that would be open one change earlier, if that change is a dip or a peak.
//
// A shortest plan goes up and down by turns, and it still works if a peak is made higher or a dip
// lower, so long as that misplaces no open diver. So only those two extremes are tried.
fn Planner.steps_back(self, open: Mask, wanted: Mask) -> [Mask; 2] {
  claim result[0] & ~open == 0 and result[1] & ~open == 0
  claim never panics
  claim terminates
  claim every earlier in result { earlier == open or @can_fix(~earlier, open, wanted) }
  claim every pressure in 0..=@limit {
    if misplaces_none(@divers, pressure, open, wanted) {
      every lane, diver in @divers {
        (if has_bit(result[0], lane) { has_bit(open, lane) and pressure > diver.rises_at })
          and if has_bit(result[1], lane) { has_bit(open, lane) and pressure < diver.sinks_at }
      }
    }
  }

  prove every pressure in 0..=@limit {
    if misplaces_none(@divers, pressure, open, wanted) {
      any setting in @settings {
        setting.misplaces(wanted) & open == 0 and act_alike(@divers, pressure, setting.pressure)
      }
    }
  }

  lowest = @settings.first_where(setting => setting.misplaces(wanted) & open == 0)
  highest = @settings.last_where(setting => setting.misplaces(wanted) & open == 0)
  (some(dip), some(peak)) = (lowest, highest) else return [open, open]
  prove dip.is_true_of(@divers) and peak.is_true_of(@divers)
  prove every setting in @settings {
    if setting.misplaces(wanted) & open == 0 { dip.pressure <= setting.pressure <= peak.pressure }
  }

  [open & ~dip.forces(), open & ~peak.forces()]
}

// The divers in `open` have to be in place before the change that leads to the node at `next`.
// `changes` counts the changes from here to the cue.
data Node { open: Mask, next: Size?, changes: Size }

// Every node that the search has met. Those before `head` are done with.
type Queue { nodes: List<Node>, seen: Set<Mask>, head: Size }
  claim @nodes.size > 0
    and @head <= @nodes.size
    and is_tree(@nodes)
    and is_by_distance(@nodes, @head)
  claim every open: Mask {
    @seen.has(open) == any node in @nodes { node.open == open }
  }

fn Queue.new(open: Mask) -> Queue {
  Queue { nodes: [Node { open, next: none, changes: 0 }], seen: Set.of([open]), head: 0 }
}

// Adds a node that leads to the head, unless its mask has been met already.
fn Queue.add(edit self, open: Mask) {
  proved require @head < @nodes.size
  claim @head == old @head and (old @nodes).is_prefix_of(@nodes)
  claim every at in (old @nodes.size)..@nodes.size {
    @nodes[at].open == open and @nodes[at].next == @head and open != @nodes[@head].open
  }

  claim has_node(@nodes, open, @nodes[@head].changes + 1)

  if @seen.add(open) {
    @nodes.push(Node { open, next: @head, changes: @nodes[@head].changes + 1 })
  }
}

// Returns the masks on the way from the head to the cue.
fn Queue.milestones(self) -> List<Mask> {
  proved require @head < @nodes.size
  claim (result.last() else @nodes[@head].open) == @nodes[0].open
  claim result.size == @nodes[@head].changes
  claim is_path(@nodes, @nodes[@head].open, result)

  var milestones = List<Mask>(), at = @head
  while @nodes[at].next is some(next) {
    invariant at < @nodes.size and (milestones.last() else @nodes[@head].open) == @nodes[at].open
    invariant milestones.size + @nodes[at].changes == @nodes[@head].changes

    milestones.push(@nodes[next].open)
    at = next
  }

  milestones
}
