// Works out when one origin's failure could arrive at each service, in a single pass over the
// graph.
//
// The windows cover every delay that a path allows, so a delay outside them has no path. They may
// cover more, where there's a cycle or where gaps were filled in, so a delay inside them still
// needs a search.
import graph { ShortestPaths }
import ./call_graph { CallGraph, Link }
import ./ways { Ways }
import ./windows { Window, cover }

pub type Arrivals { pub readonly ways: Ways, by_node: List<List<Window>> }

// Each service gets at most `max_windows`.
pub fn Arrivals.new(calls: CallGraph, origin: Size, max_windows: Size) -> Arrivals {
  by_node = List.filled(calls.node_count(), List<Window>())
  var arrivals = Arrivals { ways: Ways(calls, origin), by_node }
  arrivals.by_node[origin] = [Window { first_ms: 0, last_ms: 0 }]
  quickest = calls.forward.shortest_paths([origin], calls.least_ms)

  // This visits each component after all of those that lead to it.
  ranks = copy arrivals.ways.ranks
  order = List.filled_by(ranks.size, node => u32(node)).sorted_by(node => ranks[node])
  for members in order.chunks_by(node => ranks[node]) {
    if members.size > 1 {
      arrivals.fill_cycle(members, quickest)
    } else if members[0] != origin {
      arrivals.fill_node(members[0], max_windows)
    }
  }

  arrivals
}

// The delays with which the failure may arrive, in order. There are none if it can't. The first
// begins at exactly the least delay of the quickest path.
pub fn Arrivals.at(self, node: Size) -> [Window] { @by_node[node] }

fn Arrivals.fill_node(edit self, node: Size, max_windows: Size) {
  var windows = List<Window>()
  for Link { from, least_ms, greatest_ms, .. } in @ways.into(node) {
    for window in @by_node[from] {
      windows.push(Window {
        first_ms: window.first_ms + least_ms,
        last_ms: window.last_ms + greatest_ms,
      })
    }
  }

  @by_node[node] = cover(windows, max_windows)
}

// A path enters a component once, and visits each member at most once. So it can't take longer than
// the latest way in, plus each member's slowest edge from another member.
fn Arrivals.fill_cycle(edit self, members: [u32], quickest: ShortestPaths) {
  var latest_entry_ms = 0, tour_ms = 0
  for node in members {
    var slowest_ms = 0
    for Link { from, greatest_ms, .. } in @ways.into(node) {
      if @ways.ranks[from] == @ways.ranks[node] {
        slowest_ms = max(slowest_ms, greatest_ms)
      } else {
        latest = @by_node[from].last() else panic("earlier components are filled first")
        latest_entry_ms = max(latest_entry_ms, latest.last_ms + greatest_ms)
      }
    }

    tour_ms += slowest_ms
  }

  for node in members {
    first_ms = quickest.cost(node) else panic("a usable edge starts at a node that's reached")
    @by_node[node] = [Window { first_ms, last_ms: latest_entry_ms + tour_ms }]
  }
}
