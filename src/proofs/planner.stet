// Why the search finds a shortest plan.
part of planner

spec fn is_everyone(open: Mask, divers: [Diver]) -> Bool {
  every lane in 0..mask.capacity { has_bit(open, lane) == (lane < divers.size) }
}

// Every node leads to an earlier one, and so in the end to the first, which is the cue.
spec fn is_tree(nodes: [Node]) -> Bool {
  every at, node in nodes {
    if node.next is some(next) {
      next < at and node.changes == nodes[next].changes + 1
    } else {
      at == 0 and node.changes == 0
    }
  }
}

// The search is breadth first.
spec fn is_by_distance(nodes: [Node], head: Int) -> Bool {
  every j in 0..nodes.size {
    (every i in 0..j { nodes[i].changes <= nodes[j].changes })
      and if 0 <= head < nodes.size { nodes[j].changes <= nodes[head].changes + 1 }
  }
}

// The divers aren't yet as this node needs them, and both steps back from it have been queued.
spec fn Planner.is_expanded(self, nodes: [Node], node: Node, sunk: Mask, wanted: Mask) -> Bool {
  before = @steps_back(node.open, wanted)
  not places(@divers, sunk, [], node.open, wanted)
    and has_node(nodes, before[0], node.changes + 1)
    and has_node(nodes, before[1], node.changes + 1)
}

spec fn has_node(nodes: [Node], open: Mask, most_changes: Int) -> Bool {
  any node in nodes { node.open == open and node.changes <= most_changes }
}

spec fn misplaces_none(divers: [Diver], pressure: Int, open: Mask, wanted: Mask) -> Bool {
  every lane, diver in divers {
    if has_bit(open, lane) {
      ends_sunk(diver, has_bit(wanted, lane), pressure) == has_bit(wanted, lane)
    }
  }
}

// The pressures put the open divers in their wanted places.
spec fn places(divers: [Diver], sunk: Mask, pressures: [Int], open: Mask, wanted: Mask) -> Bool {
  every lane, diver in divers {
    if has_bit(open, lane) {
      is_sunk_after(diver, has_bit(sunk, lane), pressures) == has_bit(wanted, lane)
    }
  }
}

proof fn is_unfinished(divers: Cast, sunk: Mask, open: Mask, everyone: Mask, wanted: Mask) {
  require is_everyone(everyone, divers), open & ~everyone == 0, (sunk ^ wanted) & open != 0
  claim not places(divers, sunk, [], open, wanted)
}

// Only the extremes need trying. If the last change went down, it sank nobody, so the lowest
// setting leaves open only divers that were in place before it. If it went up, the highest does.
proof fn an_extreme_will_do(
  planner: Planner,
  start: Int,
  sunk: Mask,
  rival: [Int],
  open: Mask,
  wanted: Mask,
) {
  require can_rest(planner.divers, sunk, start), are_within(rival, planner.limit), rival.size > 0
  require places(planner.divers, sunk, rival, open, wanted)

  spec before = planner.steps_back(open, wanted)
  spec earlier = rival[..rival.size - 1]
  claim places(planner.divers, sunk, earlier, before[0], wanted)
    or places(planner.divers, sunk, earlier, before[1], wanted)

  last = rival[rival.size - 1]
  prove misplaces_none(planner.divers, last, open, wanted)
  if last <= (earlier.last() else start) {
    prove places(planner.divers, sunk, earlier, before[0], wanted)  // It was a dip.
  } else {
    prove places(planner.divers, sunk, earlier, before[1], wanted)  // It was a peak.
  }
}

// Follows a rival plan backward through the nodes, until it gets to one that's still waiting.
proof fn follow_back(
  planner: Planner,
  start: Int,
  sunk: Mask,
  rival: [Int],
  nodes: [Node],
  head: Int,
  wanted: Mask,
) {
  require can_rest(planner.divers, sunk, start), are_within(rival, planner.limit)
  require 0 <= head <= nodes.size, is_by_distance(nodes, head)
  require every at in 0..head { planner.is_expanded(nodes, nodes[at], sunk, wanted) }
  decreases rival.size
  claim every at in 0..nodes.size {
    if places(planner.divers, sunk, rival, nodes[at].open, wanted) {
      head < nodes.size and nodes[head].changes <= nodes[at].changes + rival.size
    }
  }

  if rival.size > 0 {
    follow_back(planner, start, sunk, rival[..rival.size - 1], nodes, head, wanted)
    prove every at in 0..head {
      if places(planner.divers, sunk, rival, nodes[at].open, wanted) {
        head < nodes.size and nodes[head].changes <= nodes[at].changes + rival.size
      }
    } by {
      an_extreme_will_do(planner, start, sunk, rival, nodes[at].open, wanted)
    }
  }
}

// No pressures reach the cue in fewer changes than the head is from it. None reach it at all if the
// queue has run out.
proof fn none_is_shorter(planner: Planner, start: Int, sunk: Mask, queue: Queue, wanted: Mask) {
  require can_rest(planner.divers, sunk, start), is_everyone(queue.nodes[0].open, planner.divers)
  require every at in 0..queue.head {
    planner.is_expanded(queue.nodes, queue.nodes[at], sunk, wanted)
  }

  claim every rival: List<Pressure> {
    if are_within(rival, planner.limit) and reaches(planner.divers, sunk, rival, wanted) {
      queue.head < queue.nodes.size and queue.nodes[queue.head].changes <= rival.size
    }
  } by {
    follow_back(planner, start, sunk, rival, queue.nodes, queue.head, wanted)
  }
}

// One change can put the milestone's divers in place, if only those in `astray` are out of place.
spec fn Planner.can_fix(self, astray: Mask, milestone: Mask, wanted: Mask) -> Bool {
  any setting in @settings {
    setting.misplaces(wanted) & milestone == 0 and astray & milestone & ~setting.forces() == 0
  }
}

spec fn Planner.can_follow(self, astray: Mask, milestones: [Mask], wanted: Mask) -> Bool {
  every i, milestone in milestones {
    @can_fix(if i == 0 { astray } else { ~milestones[i - 1] }, milestone, wanted)
  }
}

spec fn Planner.has_true_links(self, nodes: [Node], wanted: Mask) -> Bool {
  every node in nodes {
    if node.next is some(next) {
      next < nodes.size and @can_fix(~node.open, nodes[next].open, wanted)
    }
  }
}

spec fn is_link(nodes: [Node], from: Mask, to: Mask) -> Bool {
  any node in nodes {
    node.open == from and node.next is some(next) and next < nodes.size and nodes[next].open == to
  }
}

spec fn is_path(nodes: [Node], first: Mask, rest: [Mask]) -> Bool {
  every i, open in rest {
    is_link(nodes, if i == 0 { first } else { rest[i - 1] }, open)
  }
}

proof fn links_can_be_followed(
  planner: Planner,
  queue: Queue,
  sunk: Mask,
  milestones: [Mask],
  wanted: Mask,
) {
  require queue.head < queue.nodes.size, (sunk ^ wanted) & queue.nodes[queue.head].open == 0
  require planner.has_true_links(queue.nodes, wanted)
  require is_path(queue.nodes, queue.nodes[queue.head].open, milestones)
  claim planner.can_follow(sunk ^ wanted, milestones, wanted)
}

proof fn can_be_met(planner: Planner, astray: Mask, sunk: Mask, milestone: Mask, wanted: Mask) {
  require planner.can_fix(astray, milestone, wanted), (sunk ^ wanted) & ~astray == 0
  claim any setting in planner.settings { setting.meets(sunk, milestone, wanted) }
}
