// Looks for a path whose summed delays enclose a given delay.
//
// The search goes depth first, from the failed service back to the origin, and only takes an edge
// if the origin's arrival windows leave room for the rest. Where the windows are exact, as they
// usually are without cycles, it never has to back up.
import ./arrivals { Arrivals }
import ./call_graph { Link }
import ./windows { Ms, Window }

pub type Outcome = found(List<Size>) | impossible | gave_up

// The steps that some searches may still take. A step is a look at one edge. `own` is spent first,
// and is set aside for them. `spare` is what's left for all of an answer's searches.
pub data Budget { own: u32, spare: u32 }

// One search may use only a share of the spare steps, so that a few hard ones don't take them all.
const spare_shares = 32

fn Budget.spend(edit self, steps: Int) {
  from_own = min(steps, Int(@own))
  @own = u32(@own - from_own)
  @spare = u32(@spare - (steps - from_own))
}

// An edge that could go in front of the `depth` edges that have been chosen. With it, the failure
// would have to arrive at `node`, its start, within `wanted`.
data Choice { edge: Size, node: Size, wanted: Window, depth: Size, leaves_cycle: Bool }

type Search {
  chosen: List<Choice> = [],  // from the target back toward the origin
  on_path: Set<Size>,
  untried: List<Choice> = [],
  // Once a path has left a component, its nodes can't get in the way of the rest. So a choice that
  // leaves one and fails would fail again, however it was reached.
  tried: Set<(Size, Ms, Ms)> = Set(),
  steps: Int = 0,
  max_steps: Int,
}

// A path that's found lists its edges from the origin to `target`, which has to be another node.
pub fn find_path(arrivals: Arrivals, target: Size, delay_ms: Int, edit budget: Budget) -> Outcome {
  max_steps = Int(budget.own) + budget.spare / spare_shares
  var search = Search { on_path: Set.of([target]), max_steps }
  if not search.can_afford(arrivals, target) { return :gave_up }
  search.offer_choices(arrivals, target, Window { first_ms: delay_ms, last_ms: delay_ms })
  outcome = search.run(arrivals)
  budget.spend(search.steps)
  outcome
}

fn Search.can_afford(self, arrivals: Arrivals, node: Size) -> Bool {
  arrivals.ways.into(node).size <= @max_steps - @steps
}

fn Search.run(edit self, arrivals: Arrivals) -> Outcome {
  while @untried.pop() is some(choice) {
    situation = (choice.node, choice.wanted.first_ms, choice.wanted.last_ms)
    if choice.leaves_cycle and not @tried.add(situation) { continue }

    @choose(choice)
    if choice.node == arrivals.ways.origin { return :found(@chosen.reversed().map(it => it.edge)) }
    if not @can_afford(arrivals, choice.node) { return :gave_up }
    @offer_choices(arrivals, choice.node, choice.wanted)
  }

  :impossible
}

// Backs up to where the choice was offered, and takes it.
fn Search.choose(edit self, choice: Choice) {
  for abandoned in @chosen[choice.depth..] { _ = @on_path.swap_remove(abandoned.node) }
  @chosen.truncate(choice.depth)
  @chosen.push(choice)
  @on_path.add(choice.node)
}

fn Search.offer_choices(edit self, arrivals: Arrivals, to: Size, at: Window) {
  first_new = @untried.size
  for Link { from: node, edge, least_ms, greatest_ms } in arrivals.ways.into(to) {
    @steps += 1
    if least_ms > at.last_ms { continue }
    wanted = Window { first_ms: max(at.first_ms - greatest_ms, 0), last_ms: at.last_ms - least_ms }

    has_room = arrivals.at(node).any(window => window.overlaps(wanted))
    if has_room and not @on_path.has(node) {
      leaves_cycle = arrivals.ways.ranks[node] < arrivals.ways.ranks[to]
      @untried.push(Choice { edge, node, wanted, depth: @chosen.size, leaves_cycle })
    }
  }

  @untried[first_new..].sort_by(choice => promise(choice, arrivals))
}

// Choices with more promise are tried first. While the path needs more delay, that leads away from
// the origin, which keeps the ways back to it open. Once it has enough, that leads straight there.
fn promise(choice: Choice, arrivals: Arrivals) -> (Int, Int) {
  earliest_ms = arrivals.at(choice.node)[0].first_ms
  (min(earliest_ms - choice.wanted.first_ms, 0), -earliest_ms)
}
