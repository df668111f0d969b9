// Finds the links that are on no path from an origin: those whose start can't be reached, or can
// only be reached through their end. That removes most of a real graph's cycles, such as callbacks.
//
// The graph library's dominator tree isn't proved, so it's checked here, in a pass over the links.
must only panic explicitly

part proofs/dominance

import graph { Dominators }
import ./call_graph { CallGraph }
import ./tracks { Track, leads, passes, reaches }

// The nodes that the origin reaches have places, in the tree's postorder. The node at place p
// dominates those at `firsts[p]..=p`.
pub type Dominance { places: List<Size?>, firsts: List<Size> }

pub fn Dominance.new(calls: CallGraph, origin: Size) -> Dominance {
  require origin < calls.node_count()
  claim result.is_sound(calls, origin) and result.keeps_only_reached(calls, origin)

  dominators = calls.forward.graph.dominators(origin)
  order = dominators.tree.postorder([origin])
  places = places_in(order, calls)
  if places[origin] is none or places[origin] != order.size - 1 { panic("the origin is the root") }

  var firsts = List<Size>()
  for top in 0..order.size {
    invariant firsts.size == top and are_fenced(calls, places, firsts)

    firsts.push(first_under(calls, dominators, order, places, firsts))
  }

  dominance = Dominance { places, firsts }
  prove every track: Track {
    every end in 0..calls.links_into.size {
      if leads(calls, origin, track, end) and track is :step(link, _) {
        dominance.keeps(link.from, end)
      }
    }
  } by {
    if leads(calls, origin, track, end) and track is :step(link, before) {
      passes_dominators(calls, dominance, origin, before, link.from, end)
    }
  }

  dominance.check_reached(calls, origin)
  dominance
}

// A depth-first search comes to each node from one that it has entered already.
fn Dominance.check_reached(self, calls: CallGraph, origin: Size) {
  require origin < calls.node_count()
  proved require every place in @places {
    if place is some(it) { it < @firsts.size }
  }

  claim @keeps_only_reached(calls, origin)

  for to, links in calls.links_into {
    turn = @turn_of(to) else continue
    if to != origin and not links.any(link => @turn_of(link.from) is some(it) and it < turn) {
      panic("the tree has only nodes that are reached")
    }
  }

  prove every node in 0..calls.links_into.size {
    if @turn_of(node) is not none { reaches(calls, origin, node) }
  } by {
    has_track(calls, self, origin, node)
  }
}

// This sorts the nodes into the tree's preorder.
fn Dominance.turn_of(self, node: Int) -> (Size, Int)? {
  place = try try @places.get(node)
  (try @firsts.get(place), -place)
}

pub fn Dominance.is_usable(self, from: Size, to: Size) -> Bool {
  claim result == @keeps(from, to)

  some(some(start)) = @places.get(from) else return false
  some(some(top)) = @places.get(to) else return true
  not (@firsts.get(top) is some(first) and first <= start <= top)
}

// Whether the last link of every track is kept.
pub spec fn Dominance.is_sound(self, calls: CallGraph, origin: Int) -> Bool {
  every track: Track {
    every end in 0..calls.links_into.size {
      if leads(calls, origin, track, end) and track is :step(link, _) { @keeps(link.from, end) }
    }
  }
}

pub spec fn Dominance.keeps_only_reached(self, calls: CallGraph, origin: Int) -> Bool {
  every from in 0..calls.links_into.size {
    every to in 0..calls.links_into.size {
      if @keeps(from, to) { reaches(calls, origin, from) }
    }
  }
}

pub spec fn Dominance.keeps(self, from: Int, to: Int) -> Bool {
  place_of(@places, from) is not none and not @dominates(to, from)
}

fn places_in(order: [u32], calls: CallGraph) -> List<Size?> {
  claim result.size == calls.links_into.size and every node in order { node < result.size }
  claim are_places(order, result)
  claim every node in 0..result.size { is_closed_at(calls, result, node) }

  var places = List<Size?>.filled(calls.node_count(), none)
  for place, node in order {
    if node >= places.size { panic("the tree has only the graph's nodes") }
    places[node] = place
  }

  for to, links in calls.links_into {
    if places[to] is none and links.any(link => places[link.from] is not none) {
      panic("the tree has every node that's reached")
    }
  }

  places
}

// Returns the first place that's dominated by the node at the next place, `firsts.size`.
fn first_under(
  calls: CallGraph,
  dominators: Dominators,
  order: [u32],
  places: [Size?],
  firsts: [Size],
) -> Size {
  require firsts.size < order.size, places.size == calls.node_count()
  require dominators.tree.node_count == places.size
  proved require every node in order { node < places.size }
  proved require are_places(order, places) and are_fenced(calls, places, firsts)
  claim result <= firsts.size and is_fenced(calls, places, result, firsts.size, result)

  // This goes from child to child. The nodes under each come just before it.
  top = firsts.size
  var first = top, lowest = top
  while first > 0 and dominators.immediate_dominator(order[first - 1]) == order[top] {
    links = calls.links_into[order[first - 1]]
    for at, link in links {
      invariant is_fenced(calls, places, first, top, min(lowest, first))
      invariant every i in 0..at {
        if place_of(places, links[i].from) is some(start) { lowest <= start <= top }
      }

      start = places[link.from] else continue
      if start > top { panic("a node is only entered through its dominators") }
      lowest = min(lowest, start)
    }

    first = firsts[first - 1]
  }

  if lowest < first { panic("a node is only entered through its dominators") }
  first
}
