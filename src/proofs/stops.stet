// Why the middle of a gap is halfway between two neighboring edges, and has the widest margin.
part of stops

// `below` is the last edge of a diver that the pressure leaves sunk, and `above` is the first of
// one that it leaves afloat.
spec fn is_gap(
  divers: [Diver],
  limit: Int,
  sunk: Mask,
  pressure: Int,
  below: Int,
  above: Int,
) -> Bool {
  0 <= below <= pressure <= above <= limit
    and (every lane, diver in divers {
      edge = tipping_point(diver, has_bit(sunk, lane))
      if ends_sunk(diver, has_bit(sunk, lane), pressure) { edge <= below } else { above <= edge }
    })
    and (below == 0 or any lane, diver in divers {
      below == tipping_point(diver, has_bit(sunk, lane))
        and ends_sunk(diver, has_bit(sunk, lane), pressure)
    })
    and (above == limit or any lane, diver in divers {
      above == tipping_point(diver, has_bit(sunk, lane))
        and not ends_sunk(diver, has_bit(sunk, lane), pressure)
    })
}

proof fn halfway_is_good(
  divers: [Diver],
  limit: Int,
  sunk: Mask,
  stop: Int,
  below: Int,
  above: Int,
) {
  require is_gap(divers, limit, sunk, stop, below, above)
  require stop == min((below + above) / 2, highest_threshold(divers) + 500)
    or (stop == above == below + 1 and not move_alike(divers, sunk, stop, below))
  claim is_halfway_if_possible(divers, limit, sunk, stop)
  claim has_widest_margin(divers, limit, sunk, stop)

  prove are_neighbors(divers, limit, sunk, below, above)

  // Every rival is in the same gap, so it has no more margin than half of that.
  prove every rival in 0..=limit {
    if move_alike(divers, sunk, stop, rival) { below <= rival <= above }
  }
}
