// How the totals are tied to the windows that they add up.

part of windows

spec fn Window.is_valid(self) -> Bool {
  every k in 0..lanes { @free[k] <= @width[k] and @low[k] + @width[k] <= terawatt }
}

// A block past the last one has nothing to give.
spec fn window_in(windows: [Window], block: Int) -> Window { windows.get(block) else Window {} }

spec fn span_in(windows: [Window], lane: Int) -> Span {
  claim if lane >= windows.size * lanes { result == Span {} }

  if lane < 0 { Span {} } else { window_in(windows, lane / lanes).span(lane % lanes) }
}

spec fn lows_in(windows: [Window]) -> Int {
  claim 0 <= result <= windows.size * lanes * terawatt

  windows.sum(window => window.low.sum())
}

// Whether these are the totals of each block.
spec fn add_up(windows: [Window], totals: [Totals]) -> Bool {
  totals.size == windows.size.ceil_div(lanes) and every block in 0..totals.size * lanes {
    totals[block / lanes].all[block % lanes] == window_in(windows, block).width.sum()
      and totals[block / lanes].free[block % lanes] == window_in(windows, block).free.sum()
  }
}

spec fn are_valid(windows: [Window]) -> Bool {
  windows.size <= max_blocks and every window in windows { window.is_valid() }
}

// The ramped windows, and then the rest of the standing ones.
spec fn joined(ramped: [Window], standing: [Window]) -> [Window] {
  opaque

  claim if ramped.size <= standing.size {
    result.size == standing.size and every block in 0..standing.size {
      result[block] == if block < ramped.size { ramped[block] } else { standing[block] }
    }
  }

  ramped + standing[min(ramped.size, standing.size)..]
}

proof fn shelves_add_up(windows: [Window], totals: [Totals]) {
  require add_up(windows, totals)
  claim totals.sum(shelf => shelf.all.sum()) == windows.sum(window => window.width.sum())
  claim totals.sum(shelf => shelf.free.sum()) == windows.sum(window => window.free.sum())

  shelf_rows(windows, totals, shelf => shelf.all, window => window.width.sum())
  shelf_rows(windows, totals, shelf => shelf.free, window => window.free.sum())
}

proof fn shelf_rows(
  windows: [Window],
  totals: [Totals],
  row: fn(Totals) -> [BlockKw; lanes],
  kw: fn(Window) -> Int,
) {
  require windows.size <= totals.size * lanes, kw(Window {}) == 0
  require every block in 0..totals.size * lanes {
    row(totals[block / lanes])[block % lanes] == kw(window_in(windows, block))
  }

  claim totals.sum(shelf => row(shelf).sum()) == windows.sum(kw)

  prove every at, shelf in totals {
    row(shelf).sum() == range_list(0, lanes).sum(k => kw(window_in(windows, at * lanes + k)))
  } by {
    sums.by_index(row(shelf), each => each, k => kw(window_in(windows, at * lanes + k)))
  }

  sums.by_index(
    totals,
    shelf => row(shelf).sum(),
    at => range_list(0, lanes).sum(k => kw(window_in(windows, at * lanes + k))),
  )
  sums.by_rows(
    totals.size,
    block => kw(window_in(windows, block)),
    at => range_list(0, lanes).sum(k => kw(window_in(windows, at * lanes + k))),
  )
  sums.without_padding(windows.size, totals.size * lanes, block => kw(window_in(windows, block)))
  sums.by_index(windows, kw, block => kw(window_in(windows, block)))
}
