type Small = Int where 0 <= it <= 40
type Width = Int where 0 <= it <= 3
type MaxCount = Int where 1 <= it <= 5

fn covers(windows: [Window], ms: Int) -> Bool { windows.any(it => it.first_ms <= ms <= it.last_ms) }

test "a cover loses nothing, and adds nothing if it has room" (
  drawn: List<(Small, Width)>,
  max_count: MaxCount,
) {
  windows = drawn.map(((start, width)) => Window { first_ms: start, last_ms: start + width })
  (exact, rough) = (cover(windows, 100), cover(windows, max_count))
  expect rough.size <= max_count
  for ms in -1..45 {
    expect covers(exact, ms) == covers(windows, ms)
    expect covers(rough, ms) or not covers(windows, ms)
  }
}

test "the narrowest gap is filled first" {
  points = [20, 0, 3].map(ms => Window { first_ms: ms, last_ms: ms })
  expect cover(points, 2)
    == [Window { first_ms: 0, last_ms: 3 }, Window { first_ms: 20, last_ms: 20 }]
}
