import tasks

type Tenths = Int where 0 <= it <= 100
type Arrivals = List<Tenths> where it.size <= 20

// The data changes every tenth of a second, and an answer takes a second.
test "work never overlaps, and nobody gets an old answer or waits for more than two" (
  arrivals: Arrivals,
  is_graph: Bool,
) {
  start = Clock.monotonic()
  begun = tasks.map(arrivals, arrival => {
    _ = tasks.sleep(100ms * arrival)
    wanted = revision_at(arrival, is_graph)
    found = answer_since("test", "subject", wanted, () => {
      now = (Clock.monotonic() - start).ms() / 100
      _ = tasks.sleep(1s)
      Revised { revision: revision_at(now, is_graph), answer: now }
    })

    expect found.answer >= arrival and Clock.monotonic() - start <= 100ms * arrival + 2s
    found.answer
  })

  for a in begun { expect begun.all(b => a == b or (a - b).abs() >= 10) }
}

fn revision_at(tenths: Int, is_graph: Bool) -> Revision {
  if is_graph {
    Revision { incident: 0, graph: tenths }
  } else {
    Revision { incident: tenths, graph: 0 }
  }
}
