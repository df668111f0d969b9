// Sets of whole milliseconds, as sorted lists of windows that don't touch.
must only panic explicitly

// A sum of delays. It's small enough for a client that reads numbers as floats.
pub type Ms = Int where 0 <= it < 1 << 53

// Both ends are included.
pub data Window { first_ms: Ms, last_ms: Ms } where first_ms <= last_ms

// Whether one window has all of `first_ms..=last_ms`.
pub spec fn enclose(windows: [Window], first_ms: Int, last_ms: Int) -> Bool {
  any window in windows { window.first_ms <= first_ms and last_ms <= window.last_ms }
}

pub spec fn end_by(windows: [Window], limit_ms: Int) -> Bool {
  every window in windows { window.last_ms <= limit_ms }
}

// Whether `wider` has all of these windows, and ends no later than they do.
pub spec fn is_cover(wider: [Window], windows: [Window]) -> Bool {
  (every window in windows { enclose(wider, window.first_ms, window.last_ms) })
    and every window in wider {
      any it in windows { it.last_ms == window.last_ms }
    }
}

// Returns at most `max_count` windows that cover all of these. They cover nothing else unless that
// would take more windows, in which case the narrowest gaps are filled in.
pub fn cover(take windows: List<Window>, max_count: Size) -> List<Window> {
  require max_count >= 1
  claim is_cover(result, old windows)

  windows.sort_by_int(window => window.first_ms)
  exact = joined(windows, max_gap_ms: 0)
  if exact.size <= max_count { return exact }

  var gaps = List.filled_by(exact.size - 1, i => exact[i + 1].first_ms - exact[i].last_ms - 1)
  gaps.sort()
  joined(exact, max_gap_ms: gaps[gaps.size - max_count])
}

fn joined(sorted: [Window], max_gap_ms: Int) -> List<Window> {
  proved require are_in_order(sorted)
  claim is_cover(result, sorted) and are_in_order(result)

  var kept = List<Window>()
  for at, window in sorted {
    invariant every it in kept { at > 0 and it.first_ms <= sorted[at - 1].first_ms }

    if edit kept.last() is some(last) and window.first_ms - last.last_ms - 1 <= max_gap_ms {
      last.last_ms = max(last.last_ms, window.last_ms)
    } else {
      kept.push(window)
    }
  }

  kept
}

spec fn are_in_order(windows: [Window]) -> Bool {
  every j in 0..windows.size {
    every i in 0..j { windows[i].first_ms <= windows[j].first_ms }
  }
}

pub fn Window.overlaps(self, other: Window) -> Bool {
  @first_ms <= other.last_ms and other.first_ms <= @last_ms
}
