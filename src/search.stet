// Looks for a path whose summed delays allow some delay in a given window.
//
// The search goes depth first, from the failed service back to the origin, and only takes an edge
// if the origin's arrival windows leave room for the rest. Where the windows are exact, as they
// usually are without cycles, it never has to back up.
must only panic explicitly

part proofs/search

import ./arrivals { Arrivals }
import ./call_graph { CallGraph, Link }
import ./tracks { Track, greatest, leads, least, passes, reaches, walks_along, walks_back }
import ./ways { Ways }
import ./windows { Window, enclose }

pub type Outcome = found(List<Size>) | impossible | gave_up

// The steps that some searches may still take. A step is a look at one edge. `own` is spent first,
// and is set aside for them. `spare` is what's left for all of an answer's searches.
pub data Budget { own: u32, spare: u32 }

// One search may use only a share of the spare steps, so that a few hard ones don't take them all.
const spare_shares = 32

fn Budget.allowance(self) -> Int { Int(@own) + @spare / spare_shares }

fn Budget.spend(edit self, steps: Int) {
  require 0 <= steps <= @allowance()

  from_own = min(steps, Int(@own))
  @own = u32(@own - from_own)
  @spare = u32(@spare - (steps - from_own))
}

// The failure has to arrive at `node` within `wanted`.
data Goal { node: Size, wanted: Window }

// The search for a path to a goal. It may not pass the `taken` nodes, which lead on to the target.
type Frame {
  goal: Goal,
  untried: List<Link>,  // the most promising last
  taken: ProofOnly<List<Size>>,
}

// A frame that's waiting to hear whether one of its links leads back to the origin.
type Waiting { frame: Frame, link: Link }

// A path that's found lists its edges from the origin to `target`.
pub fn find_path(
  calls: CallGraph,
  arrivals: Arrivals,
  target: Size,
  wanted: Window,
  edit budget: Budget,
) -> Outcome {
  require target < arrivals.by_node.size, target != arrivals.ways.origin
  proved require arrivals.are_sound(calls)
  claim if result is :impossible {
    every track: Track {
      not (leads(calls, arrivals.ways.origin, track, target)
        and least(track) <= wanted.last_ms
        and wanted.first_ms <= greatest(track))
    }
  }

  // It takes at most a step for each walk back from the target, and only gives up if there are more
  // of those than it has steps of its own.
  spec walks = walks_back(calls, arrivals.ways.origin, target, [target])
  claim budget.own >= old budget.own - walks
  claim if result is :gave_up { walks > old budget.own }

  (outcome, steps) = run(calls, arrivals, Goal { node: target, wanted }, budget.allowance())
  budget.spend(steps)
  outcome
}

// Returns the number of steps that it took too.
fn run(calls: CallGraph, arrivals: Arrivals, goal: Goal, max_steps: Size) -> (Outcome, Size) {
  require goal.node < arrivals.by_node.size, goal.node != arrivals.ways.origin
  proved require arrivals.are_sound(calls)
  claim if result.0 is :impossible { is_dead_end(calls, arrivals.ways, goal) }
  spec walks = walks_back(calls, arrivals.ways.origin, goal.node, [goal.node])
  claim result.1 <= min(max_steps, walks) and if result.0 is :gave_up { walks > max_steps }

  ways = arrivals.ways
  var steps = ways.into(goal.node).size
  proof load_is_in_walks(calls, ways, goal.node, [goal.node], [])
  if steps > max_steps { return (:gave_up, 0) }

  var on_path = Set<Size>(), waiting = List<Waiting>(), dead_ends = Set<Goal>()
  on_path.add(goal.node)
  var frame = new_frame(calls, arrivals, goal, on_path, proof_only([goal.node]))
  loop {
    invariant steps <= max_steps
    invariant is_well_formed(ways, frame) and needs_one_of(calls, ways, frame, frame.untried)
    invariant steps + load(calls, ways, frame) + waiting.sum(it => load(calls, ways, it.frame))
      <= walks
    invariant every node: Size { on_path.has(node) == frame.taken.has(node) }
    invariant every dead_end in dead_ends { is_dead_end(calls, ways, dead_end) }
    invariant every it in waiting { is_waiting(calls, ways, it) }
    invariant is_stack(goal, waiting, frame.goal, frame.taken)

    if frame.untried.pop() is some(link) {
      if link.from == ways.origin { return (:found(path_of(link, waiting)), steps) }
      next = goal_before(frame.goal, link)
      if leaves_cycle(ways, frame.goal, link) and dead_ends.has(next) {
        proof rules_out_link(calls, ways, frame, link, next, frame.taken + [next.node])
        continue
      }

      cost = ways.into(next.node).size
      proof load_is_in_walks(calls, ways, next.node, frame.taken + [next.node], [])
      if cost > max_steps - steps { return (:gave_up, steps) }
      steps += cost

      on_path.add(next.node)
      inner = new_frame(calls, arrivals, next, on_path, proof_only(frame.taken + [next.node]))
      waiting.push(Waiting { frame: replace(edit frame, inner), link })
    } else {
      Waiting { frame: outer, link } = waiting.pop() else {
        proof only_its_own_node(calls, ways, frame)
        return (:impossible, steps)
      }

      prove is_waiting(calls, ways, Waiting { frame: outer, link })
      proof rules_out_link(calls, ways, outer, link, frame.goal, frame.taken)

      // Once a path has left a component, its nodes can't get in the way of the rest. So this goal
      // would fail again, however it was reached.
      if leaves_cycle(ways, outer.goal, link) {
        proof only_its_own_node(calls, ways, frame)
        dead_ends.add(frame.goal)
      }

      _ = on_path.swap_remove(frame.goal.node)
      frame = outer
    }
  }
}

fn new_frame(
  calls: CallGraph,
  arrivals: Arrivals,
  goal: Goal,
  on_path: Set<Size>,
  taken: ProofOnly<List<Size>>,
) -> Frame {
  require goal.node < arrivals.by_node.size
  proved require arrivals.are_sound(calls)
    and every node: Size { on_path.has(node) == taken.has(node) }
  proved require taken.all_distinct(it => it)
    and every node in taken { node < arrivals.by_node.size }
  proved require goal.node != arrivals.ways.origin
  claim result.goal == goal and result.taken == taken
  claim every link in result.untried {
    is_way_to(arrivals.ways, goal, link) and not taken.has(link.from)
  }

  claim arrivals.ways.into(goal.node).size + load(calls, arrivals.ways, result)
    <= walks_back(calls, arrivals.ways.origin, goal.node, taken)
  claim needs_one_of(calls, arrivals.ways, result, result.untried)

  var untried = links_with_room(calls, arrivals, goal, on_path, taken)
  proof load_is_in_walks(calls, arrivals.ways, goal.node, taken, untried)
  untried.sort_by(link => promise(arrivals, goal, link))
  Frame { goal, untried, taken }
}

fn links_with_room(
  calls: CallGraph,
  arrivals: Arrivals,
  goal: Goal,
  on_path: Set<Size>,
  taken: ProofOnly<List<Size>>,
) -> List<Link> {
  require goal.node < arrivals.by_node.size
  proved require arrivals.are_sound(calls)
    and every node: Size { on_path.has(node) == taken.has(node) }
  proved require goal.node != arrivals.ways.origin
  claim result == arrivals.ways.into(goal.node).filter(link => result.has(link))
  claim every link in result {
    is_way_to(arrivals.ways, goal, link) and not taken.has(link.from)
  }

  claim every track: Track {
    if solves(calls, arrivals.ways, track, goal, taken) {
      track is :step(link, _) and result.has(link)
    }
  }

  all = arrivals.ways.into(goal.node)
  kept = all.filter(link => has_room(arrivals, goal, link) and not on_path.has(link.from))
  prove every track: Track {
    if solves(calls, arrivals.ways, track, goal, taken) {
      track is :step(link, _) and kept.has(link)
    }
  } by {
    if solves(calls, arrivals.ways, track, goal, taken) and track is :step(link, before) {
      prove all.has(link)
      prove enclose(arrivals.by_node[link.from], least(before), greatest(before))
    }
  }

  kept
}

// Whether the arrival windows allow a path that ends with this link.
fn has_room(arrivals: Arrivals, goal: Goal, link: Link) -> Bool {
  require link.from < arrivals.by_node.size

  link.least_ms <= goal.wanted.last_ms
    and arrivals.at(link.from).any(window => window.overlaps(goal_before(goal, link).wanted))
}

// What's left to do, once a path has to end with this link.
fn goal_before(goal: Goal, link: Link) -> Goal {
  require link.least_ms <= goal.wanted.last_ms

  first_ms = max(goal.wanted.first_ms - link.greatest_ms, 0)
  Goal {
    node: link.from,
    wanted: Window { first_ms, last_ms: goal.wanted.last_ms - link.least_ms },
  }
}

fn leaves_cycle(ways: Ways, goal: Goal, link: Link) -> Bool {
  require goal.node < ways.ranks.size, link.from < ways.ranks.size

  ways.ranks[link.from] < ways.ranks[goal.node]
}

// Links with more promise are tried first. While the path needs more delay, that leads away from
// the origin, which keeps the ways back to it open. Once it has enough, that leads straight there.
fn promise(arrivals: Arrivals, goal: Goal, link: Link) -> (Int, Int) {
  distance_ms = arrivals.distance_ms(link.from) else panic("a link with room is reached")
  needed_ms = goal.wanted.first_ms - link.greatest_ms
  (min(distance_ms - needed_ms, 0), -distance_ms)
}

fn path_of(first: Link, waiting: [Waiting]) -> List<Size> {
  var path: List<Size> = [first.edge]
  for it in reverse waiting { path.push(it.link.edge) }
  path
}
