// Sets of whole milliseconds, as sorted lists of windows that don't touch.

// Both ends are included.
pub data Window { first_ms: Int, last_ms: Int }

// Returns at most `max_count` windows that cover all of these. They cover nothing else unless that
// would take more windows, in which case the narrowest gaps are filled in.
pub fn cover(take windows: List<Window>, max_count: Size) -> List<Window> {
  require max_count >= 1

  windows.sort_by_int(window => window.first_ms)
  exact = joined(windows, max_gap_ms: 0)
  if exact.size <= max_count { return exact }

  var gaps = List.filled_by(exact.size - 1, i => exact[i + 1].first_ms - exact[i].last_ms - 1)
  gaps.sort()
  joined(exact, max_gap_ms: gaps[gaps.size - max_count])
}

fn joined(sorted: [Window], max_gap_ms: Int) -> List<Window> {
  var kept = List<Window>()
  for window in sorted {
    if edit kept.last() is some(last) and window.first_ms - last.last_ms - 1 <= max_gap_ms {
      last.last_ms = max(last.last_ms, window.last_ms)
    } else {
      kept.push(window)
    }
  }

  kept
}

pub fn Window.overlaps(self, other: Window) -> Bool {
  @first_ms <= other.last_ms and other.first_ms <= @last_ms
}
