// Why the checks on the dominator tree are enough.
part of dominance

// Whether a link leads to the node from one with an earlier turn, if it needs one.
spec fn Dominance.is_entered(self, calls: CallGraph, origin: Int, node: Int) -> Bool {
  if @turn_of(node) is some(turn) and node != origin {
    any link in calls.links_into.get(node) else [] { @turn_of(link.from) is some(it) and it < turn }
  }
}

spec fn Dominance.stays_before(self, track: Track, turn: (Size, Int)) -> Bool {
  every node: u32 {
    if passes(track, node) { @turn_of(node) is some(it) and it < turn }
  }
}

spec fn Dominance.dominates(self, above: Int, below: Int) -> Bool {
  place_of(@places, above) is some(top)
    and place_of(@places, below) is some(place)
    and @firsts.get(top) is some(first)
    and first <= place <= top
}

spec fn place_of(places: [Size?], node: Int) -> Size? { try places.get(node) }

spec fn are_places(order: [u32], places: [Size?]) -> Bool {
  every node, place in places {
    if place is some(at) { at < order.size and order[at] == node }
  }
}

// Whether the node has a place, or else nothing that has one leads to it.
spec fn is_closed_at(calls: CallGraph, places: [Size?], node: Int) -> Bool {
  place_of(places, node) is not none
    or every link in calls.links_into.get(node) else [] { place_of(places, link.from) is none }
}

// Whether the nodes at the places `first..top` are only entered from those at `lowest..=top`.
spec fn is_fenced(calls: CallGraph, places: [Size?], first: Int, top: Int, lowest: Int) -> Bool {
  every node, links in calls.links_into {
    if place_of(places, node) is some(place) and first <= place < top {
      every link in links {
        if place_of(places, link.from) is some(start) { lowest <= start <= top }
      }
    }
  }
}

spec fn are_fenced(calls: CallGraph, places: [Size?], firsts: [Size]) -> Bool {
  every top, first in firsts { first <= top and is_fenced(calls, places, first, top, first) }
}

// A node that has a turn is reached, by a track whose nodes have earlier turns.
proof fn has_track(calls: CallGraph, dominance: Dominance, origin: Size, node: Size) {
  require node < calls.links_into.size
  require every it in 0..calls.links_into.size { dominance.is_entered(calls, origin, it) }
  claim if dominance.turn_of(node) is some(turn) {
    any track: Track {
      leads(calls, origin, track, node) and dominance.stays_before(track, turn)
    }
  }

  decreases (dominance.turn_of(node)?.0 else 0, (dominance.turn_of(node)?.1 else 0) + (1 << 56))

  if dominance.turn_of(node) is some(turn) {
    if node == origin {
      prove leads(calls, origin, :start, node) and dominance.stays_before(:start, turn)
    } else if calls.links_into[node].first_where(
      link => dominance.turn_of(link.from) is some(it) and it < turn
    ) is some(link) and dominance.turn_of(link.from) is some(earlier) {
      has_track(calls, dominance, origin, link.from)
      prove every before: Track {
        if leads(calls, origin, before, link.from) and dominance.stays_before(before, earlier) {
          leads(calls, origin, :step(link, before), node)
            and dominance.stays_before(:step(link, before), turn)
        }
      }
    }
  }
}

// A track's end has a place, and the track visits each node that dominates it.
proof fn passes_dominators(
  calls: CallGraph,
  dominance: Dominance,
  origin: Int,
  track: Track,
  end: Int,
  above: Int,
) {
  require leads(calls, origin, track, end)
  require place_of(dominance.places, origin) is some(root) and root == dominance.firsts.size - 1
  require every node in 0..calls.links_into.size { is_closed_at(calls, dominance.places, node) }
  require are_fenced(calls, dominance.places, dominance.firsts)
  require every node, place in dominance.places {
    if place is not none and place == place_of(dominance.places, above) { node == above }
  }

  claim place_of(dominance.places, end) is not none
  claim if dominance.dominates(above, end) { above == end or passes(track, above) }

  if track is :step(link, before) {
    passes_dominators(calls, dominance, origin, before, link.from, above)
  }
}
