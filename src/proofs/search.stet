// Why a search that ends without a path has missed none.
part of search

// Whether the track meets the goal without passing a node that's taken.
spec fn solves(calls: CallGraph, ways: Ways, track: Track, goal: Goal, taken: [Size]) -> Bool {
  leads(calls, ways.origin, track, goal.node)
    and least(track) <= goal.wanted.last_ms
    and goal.wanted.first_ms <= greatest(track)
    and every node in taken { not passes(track, node) }
}

spec fn is_dead_end(calls: CallGraph, ways: Ways, goal: Goal) -> Bool {
  every track: Track { not solves(calls, ways, track, goal, []) }
}

// Whether each track that solves the frame ends with one of these links.
spec fn needs_one_of(calls: CallGraph, ways: Ways, frame: Frame, links: [Link]) -> Bool {
  every track: Track {
    if solves(calls, ways, track, frame.goal, frame.taken) {
      track is :step(link, _) and links.has(link)
    }
  }
}

spec fn is_way_to(ways: Ways, goal: Goal, link: Link) -> Bool {
  goal.node < ways.ranks.size
    and link.from < ways.ranks.size
    and ways.ranks[link.from] <= ways.ranks[goal.node]
    and link.least_ms <= goal.wanted.last_ms
}

spec fn is_well_formed(ways: Ways, frame: Frame) -> Bool {
  frame.goal.node < ways.ranks.size
    and (every link in frame.untried {
      is_way_to(ways, frame.goal, link) and not frame.taken.has(link.from)
    })
    and frame.taken.all_distinct(it => it)
    and every node in frame.taken {
      node < ways.ranks.size and ways.ranks[frame.goal.node] <= ways.ranks[node]
    }
}

spec fn is_waiting(calls: CallGraph, ways: Ways, it: Waiting) -> Bool {
  is_well_formed(ways, it.frame)
    and is_way_to(ways, it.frame.goal, it.link)
    and not it.frame.taken.has(it.link.from)
    and needs_one_of(calls, ways, it.frame, it.frame.untried + [it.link])
}

// Whether each frame looks for what the one before it is waiting for, starting from `first`.
spec fn is_stack(first: Goal, waiting: [Waiting], goal: Goal, taken: [Size]) -> Bool {
  outer = waiting.last() else return goal == first and taken == [first.node]
  comes_before(goal, outer.frame.goal, outer.link)
    and taken == outer.frame.taken + [goal.node]
    and is_stack(first, waiting[..waiting.size - 1], outer.frame.goal, outer.frame.taken)
}

spec fn comes_before(inner: Goal, goal: Goal, link: Link) -> Bool {
  inner.node == link.from
    and inner.wanted.first_ms == max(goal.wanted.first_ms - link.greatest_ms, 0)
    and inner.wanted.last_ms == goal.wanted.last_ms - link.least_ms
}

// If nothing solves the goal before a link, then the frame needs one of its other links.
proof fn rules_out_link(
  calls: CallGraph,
  ways: Ways,
  frame: Frame,
  link: Link,
  inner: Goal,
  taken: [Size],
) {
  require needs_one_of(calls, ways, frame, frame.untried + [link])
  require comes_before(inner, frame.goal, link), taken == frame.taken + [inner.node]
  require every track: Track { not solves(calls, ways, track, inner, taken) }
  claim needs_one_of(calls, ways, frame, frame.untried)
}

// A frame that has failed is a dead end, if the other nodes that were taken have higher ranks.
proof fn only_its_own_node(calls: CallGraph, ways: Ways, frame: Frame) {
  require ways.are_complete(calls),
    frame.goal.node < ways.ranks.size,
    needs_one_of(calls, ways, frame, [])
  require every node in frame.taken {
    node == frame.goal.node
      or (node < ways.ranks.size and ways.ranks[frame.goal.node] < ways.ranks[node])
  }

  claim is_dead_end(calls, ways, frame.goal)

  prove every track: Track { not solves(calls, ways, track, frame.goal, []) } by {
    if leads(calls, ways.origin, track, frame.goal.node) {
      ranks_rise(calls, ways, track, frame.goal.node)
    }
  }
}

proof fn ranks_rise(calls: CallGraph, ways: Ways, track: Track, end: Size) {
  require ways.are_complete(calls), leads(calls, ways.origin, track, end)
  claim every node, rank in ways.ranks {
    if passes(track, node) { rank <= ways.ranks[end] }
  }

  if track is :step(link, before) { ranks_rise(calls, ways, before, link.from) }
}

// The most steps that a frame's untried links can still take.
spec fn load(calls: CallGraph, ways: Ways, frame: Frame) -> Int {
  claim result >= 0

  frame.untried.sum(link => walks_beyond(calls, ways, frame.taken, link))
}

spec fn walks_beyond(calls: CallGraph, ways: Ways, taken: [Size], link: Link) -> Int {
  claim result >= 0

  walks_back(calls, ways.origin, link.from, taken + [Size(link.from)])
}

// A look at each way into a node, and a search beyond some of them, is at most a step for each
// walk.
proof fn load_is_in_walks(calls: CallGraph, ways: Ways, node: Size, taken: [Size], kept: [Link]) {
  require ways.are_reached(calls), node < ways.ranks.size
  require taken.all_distinct(it => it), every it in taken { it < ways.ranks.size }
  require kept == ways.into(node).filter(link => kept.has(link))
  require every link in kept { not taken.has(link.from) }
  claim ways.into(node).size + kept.sum(link => walks_beyond(calls, ways, taken, link))
    <= walks_back(calls, ways.origin, node, taken)

  pigeonhole_in_range(taken, it => it, 0, ways.ranks.size)
  load_along(calls, ways, calls.links_into[node], ways.into(node), kept, taken)
}

// The same, for some of a node's links.
proof fn load_along(
  calls: CallGraph,
  ways: Ways,
  links: [Link],
  usable: [Link],
  kept: [Link],
  taken: [Size],
) {
  require taken.size <= calls.links_into.size
  require every link in usable { reaches(calls, ways.origin, link.from) }
  require every link in kept { not taken.has(link.from) }

  spec seen = links.filter(link => usable.has(link))
  claim seen.size
      + seen.filter(link => kept.has(link)).sum(link => walks_beyond(calls, ways, taken, link))
    <= walks_along(calls, ways.origin, links, taken)

  if links.size > 0 {
    load_along(calls, ways, links[..links.size - 1], usable, kept, taken)
  }
}
