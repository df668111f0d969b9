// Looks for a path whose summed delays enclose a given delay.
//
// The search goes depth first, from the failed service back to the origin, and only takes an edge
// if the origin's arrival windows leave room for the rest. Where the windows are exact, as they
// usually are without cycles, it never has to back up.
import ./arrivals { Arrivals, WayIn }
import ./call_graph { CallGraph }
import ./windows { Window }

pub type Outcome = found(List<Size>) | impossible | gave_up

// The work that some searches may still do between them. A step is a look at one edge.
pub data Budget { steps: Int }

// One search may use only a share of what's left, so that a hard one doesn't starve the others.
const budget_shares = 32

// An edge that could go in front of the `depth` edges that have been chosen. With it, the failure
// would have to arrive at `node`, its start, within `wanted`.
data Choice { edge: Size, node: Size, wanted: Window, depth: Size, leaves_cycle: Bool }

type Search {
  chosen: List<Choice> = [],  // from the target back toward the origin
  on_path: Set<Size>,
  untried: List<Choice> = [],
  // Once a path has left a component, its nodes can't get in the way of the rest. So a choice that
  // leaves one and fails would fail again, however it was reached.
  tried: Set<(Size, Int, Int)> = Set(),
  steps: Int = 0,
}

// A path that's found lists its edges from the origin to `target`, which has to be another node.
pub fn find_path(
  calls: CallGraph,
  arrivals: Arrivals,
  target: Size,
  delay_ms: Int,
  edit budget: Budget,
) -> Outcome {
  var search = Search { on_path: Set.of([target]) }
  search.offer_choices(calls, arrivals, target, Window { first_ms: delay_ms, last_ms: delay_ms })
  outcome = search.run(calls, arrivals, max_steps: budget.steps / budget_shares)
  budget.steps -= search.steps
  outcome
}

fn Search.run(edit self, calls: CallGraph, arrivals: Arrivals, max_steps: Int) -> Outcome {
  while @untried.pop() is some(choice) {
    if @steps > max_steps { return :gave_up }
    situation = (choice.node, choice.wanted.first_ms, choice.wanted.last_ms)
    if choice.leaves_cycle and not @tried.add(situation) { continue }

    @choose(choice)
    if choice.node == arrivals.origin { return :found(@chosen.reversed().map(it => it.edge)) }
    @offer_choices(calls, arrivals, choice.node, choice.wanted)
  }

  :impossible
}

// Backs up to where the choice was offered, and takes it.
fn Search.choose(edit self, choice: Choice) {
  for abandoned in @chosen[choice.depth..] { _ = @on_path.swap_remove(abandoned.node) }
  @chosen.truncate(choice.depth)
  @chosen.push(choice)
  @on_path.add(choice.node)
}

fn Search.offer_choices(edit self, calls: CallGraph, arrivals: Arrivals, to: Size, at: Window) {
  first_new = @untried.size
  for WayIn { from: node, edge } in arrivals.ways_into(to) {
    @steps += 1
    wanted = Window {
      first_ms: at.first_ms - calls.greatest_ms[edge],
      last_ms: at.last_ms - calls.least_ms[edge],
    }

    has_room = arrivals.at(node).any(window => window.overlaps(wanted))
    if has_room and not @on_path.has(node) {
      leaves_cycle = not arrivals.share_cycle(node, to)
      @untried.push(Choice { edge, node, wanted, depth: @chosen.size, leaves_cycle })
    }
  }

  @untried[first_new..].sort_by(choice => promise(choice, arrivals))
}

// Choices with more promise are tried first. While the path needs more delay, that leads away from
// the origin, which keeps the ways back to it open. Once it has enough, that leads straight there.
fn promise(choice: Choice, arrivals: Arrivals) -> (Int, Int) {
  earliest_ms = arrivals.at(choice.node)[0].first_ms
  (min(earliest_ms - choice.wanted.first_ms, 0), -earliest_ms)
}
