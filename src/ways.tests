// That no needed link is left out is proved. These check that the useless ones are.
import ./model { edge }

test "links that can't be reached, and callbacks, are left out" {
  calls = CallGraph([
    edge("a", "b", 1, 1),
    edge("b", "c", 1, 1),
    edge("c", "d", 1, 1),
    edge("d", "b", 1, 1),
    edge("d", "a", 1, 1),
    edge("stranger", "c", 1, 1),
  ])

  ways = Ways(calls, 0)
  expect List.filled_by(5, node => ways.into(node).map(it => Int(it.edge)))
    == [[], [0], [1], [2], []]
  expect ways.ranks[0] < ways.ranks[1] < ways.ranks[2] < ways.ranks[3]
}

test "a cycle with two ways in is kept, and has one rank" {
  edges = [edge("a", "b", 1, 1), edge("a", "c", 1, 1), edge("b", "c", 1, 1), edge("c", "b", 1, 1)]
  ways = Ways(CallGraph(edges), 0)
  expect ways.into(1).size == 2 and ways.into(2).size == 2
  expect ways.ranks[0] < ways.ranks[1] == ways.ranks[2]
}
