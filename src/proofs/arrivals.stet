// Why the arrival windows cover every path.
part of arrivals

// Whether `members` are the nodes that have this rank, and those of lower ranks have their windows.
spec fn is_next(
  calls: CallGraph,
  ways: Ways,
  by_node: [List<Window>],
  members: [Size],
  rank: u32,
) -> Bool {
  ways.are_complete(calls)
    and by_node.size == ways.ranks.size
    and (every member in members { member < ways.ranks.size and ways.ranks[member] == rank })
    and (every node, it in ways.ranks {
      if it == rank { members.has(node) }
    })
    and every node, it in ways.ranks {
      if it < rank { covers(calls, ways.origin, node, by_node[node]) }
    }
}

// Whether `later` encloses each of these windows, once it has crossed the link.
spec fn follow(later: [Window], windows: [Window], link: Link) -> Bool {
  every it in windows {
    enclose(later, it.first_ms + link.least_ms, it.last_ms + link.greatest_ms)
  }
}

// Whether those of the links that come from a lower rank have been crossed by `entry_ms`.
spec fn is_entered_by(
  ways: Ways,
  by_node: [List<Window>],
  links: [Link],
  rank: u32,
  entry_ms: Int,
) -> Bool {
  every link in links {
    if ways.ranks.get(link.from) != rank and by_node.get(link.from) is some(windows) {
      end_by(windows, entry_ms - link.greatest_ms)
    }
  }
}

// The greatest delays of a track's links that lead to one of `members` from its own component.
spec fn toured(ways: Ways, members: [Size], track: Track, end: Int) -> Int {
  claim result >= 0

  :step(link, before) = track else return 0
  counts = ways.ranks.get(link.from) == ways.ranks.get(end) and any it in members { it == end }
  toured(ways, members, before, link.from) + if counts { link.greatest_ms } else { 0 }
}

spec fn is_toured_in(calls: CallGraph, ways: Ways, members: [Size], tour_ms: Int) -> Bool {
  every track: Track {
    every end in 0..ways.ranks.size {
      if leads(calls, ways.origin, track, end) { toured(ways, members, track, end) <= tour_ms }
    }
  }
}

proof fn nothing_is_toured(calls: CallGraph, ways: Ways) {
  claim is_toured_in(calls, ways, [], 0)

  prove every track: Track {
    every end in 0..ways.ranks.size { toured(ways, [], track, end) == 0 }
  } by {
    tours_nothing(ways, track, end)
  }
}

proof fn tours_nothing(ways: Ways, track: Track, end: Int) {
  claim toured(ways, [], track, end) == 0

  if track is :step(link, before) { tours_nothing(ways, before, link.from) }
}

spec fn is_slowest(ways: Ways, member: Size, slowest_ms: u32) -> Bool {
  member < ways.ranks.size and every link in ways.into(member) {
    if ways.ranks[link.from] == ways.ranks[member] { link.greatest_ms <= slowest_ms }
  }
}

proof fn tour_one_more(
  calls: CallGraph,
  ways: Ways,
  members: [Size],
  member: Size,
  tour_ms: Int,
  slowest_ms: u32,
) {
  require ways.are_complete(calls),
    is_toured_in(calls, ways, members, tour_ms),
    is_slowest(ways, member, slowest_ms)
  claim is_toured_in(calls, ways, members + [member], tour_ms + slowest_ms)

  prove every track: Track {
    every end in 0..ways.ranks.size {
      if leads(calls, ways.origin, track, end) {
        toured(ways, members + [member], track, end) <= tour_ms + slowest_ms
      }
    }
  } by {
    if leads(calls, ways.origin, track, end) {
      visits_once(calls, ways, members, member, slowest_ms, track, end)
    }
  }
}

// A member adds at most its slowest link to a track, and only if the track visits it.
proof fn visits_once(
  calls: CallGraph,
  ways: Ways,
  members: [Size],
  member: Size,
  slowest_ms: u32,
  track: Track,
  end: Int,
) {
  require ways.are_complete(calls),
    is_slowest(ways, member, slowest_ms),
    leads(calls, ways.origin, track, end)
  claim toured(ways, members + [member], track, end)
    <= toured(ways, members, track, end)
      + if member == end or passes(track, member) { slowest_ms } else { 0 }

  if track is :step(link, before) {
    visits_once(calls, ways, members, member, slowest_ms, before, link.from)
  }
}

// A track to a member is one way into the component, and then a tour of it.
proof fn enters_once(
  calls: CallGraph,
  ways: Ways,
  by_node: [List<Window>],
  members: [Size],
  rank: u32,
  entry_ms: Int,
  track: Track,
  end: Size,
) {
  require is_next(calls, ways, by_node, members, rank),
    members.has(end),
    leads(calls, ways.origin, track, end)
  require entry_ms >= 0,
    every member in members {
      is_entered_by(ways, by_node, ways.into(member), rank, entry_ms)
    }

  claim greatest(track) <= entry_ms + toured(ways, members, track, end)

  if track is :step(link, before) {
    if ways.ranks[link.from] == rank {
      enters_once(calls, ways, by_node, members, rank, entry_ms, before, link.from)
    }
  }
}

// Whether no track to a node is quicker than that node's floor.
spec fn are_floors(calls: CallGraph, origin: Int, floors_ms: [Ms]) -> Bool {
  floors_ms.size == calls.links_into.size and every track: Track {
    every end, floor_ms in floors_ms {
      if leads(calls, origin, track, end) { floor_ms <= least(track) }
    }
  }
}

spec fn has_no_shortcut(ways: Ways, floors_ms: [Ms], node: Int) -> Bool {
  floors_ms.size == ways.ranks.size
    and 0 <= node < floors_ms.size
    and every link in ways.into(node) { floors_ms[node] <= floors_ms[link.from] + link.least_ms }
}

proof fn floors_hold(calls: CallGraph, ways: Ways, floors_ms: [Ms]) {
  require ways.are_complete(calls), floors_ms.size == ways.ranks.size, floors_ms[ways.origin] == 0
  require every node in 0..floors_ms.size { has_no_shortcut(ways, floors_ms, node) }
  claim are_floors(calls, ways.origin, floors_ms)

  prove every track: Track {
    every end, floor_ms in floors_ms {
      if leads(calls, ways.origin, track, end) { floor_ms <= least(track) }
    }
  } by {
    if leads(calls, ways.origin, track, end) { floor_holds(calls, ways, floors_ms, track, end) }
  }
}

proof fn floor_holds(calls: CallGraph, ways: Ways, floors_ms: [Ms], track: Track, end: Size) {
  require ways.are_complete(calls), floors_ms.size == ways.ranks.size, floors_ms[ways.origin] == 0
  require every node in 0..floors_ms.size { has_no_shortcut(ways, floors_ms, node) }
  require leads(calls, ways.origin, track, end)
  claim floors_ms[end] <= least(track)

  if track is :step(link, before) { floor_holds(calls, ways, floors_ms, before, link.from) }
}
