// How the totals are tied to the windows that they add up.

part of windows

spec fn Window.is_valid(self) -> Bool {
  every k in 0..lanes { @free[k] <= @width[k] and @low[k] + @width[k] <= terawatt }
}

// A block past the last one has nothing to give.
spec fn window_in(windows: [Window], block: Int) -> Window { windows.get(block) else Window {} }

spec fn span_in(windows: [Window], lane: Int) -> Span {
  claim if lane >= windows.size * lanes { result == Span {} }

  if lane < 0 { Span {} } else { window_in(windows, lane / lanes).span(lane % lanes) }
}

spec fn lows_in(windows: [Window]) -> Int {
  claim 0 <= result <= windows.size * lanes * terawatt

  windows.sum(window => window.low.sum())
}

// Whether these are the totals of each block.
spec fn add_up(windows: [Window], totals: [Totals]) -> Bool {
  totals.size == windows.size.ceil_div(lanes) and every block in 0..totals.size * lanes {
    totals[block / lanes].all[block % lanes] == window_in(windows, block).width.sum()
      and totals[block / lanes].free[block % lanes] == window_in(windows, block).free.sum()
  }
}

spec fn are_valid(windows: [Window]) -> Bool {
  windows.size <= max_blocks and every window in windows { window.is_valid() }
}

// The ramped windows, and then the rest of the standing ones.
spec fn joined(ramped: [Window], standing: [Window]) -> [Window] {
  opaque

  claim if ramped.size <= standing.size {
    result.size == standing.size and every block in 0..standing.size {
      result[block] == if block < ramped.size { ramped[block] } else { standing[block] }
    }
  }

  ramped + standing[min(ramped.size, standing.size)..]
}

proof fn shelves_add_up(windows: [Window], totals: [Totals]) {
  require add_up(windows, totals)
  claim totals.sum(shelf => shelf.all.sum()) == windows.sum(window => window.width.sum())
  claim totals.sum(shelf => shelf.free.sum()) == windows.sum(window => window.free.sum())

  shelf_rows(windows, totals, shelf => shelf.all, window => window.width.sum())
  shelf_rows(windows, totals, shelf => shelf.free, window => window.free.sum())
}

proof fn shelf_rows(
  windows: [Window],
  totals: [Totals],
  row: fn(Totals) -> [BlockKw; lanes],
  kw: fn(Window) -> Int,
) {
  require windows.size <= totals.size * lanes, kw(Window {}) == 0
  require every block in 0..totals.size * lanes {
    row(totals[block / lanes])[block % lanes] == kw(window_in(windows, block))
  }

  claim totals.sum(shelf => row(shelf).sum()) == windows.sum(kw)

  prove every at, shelf in totals {
    row(shelf).sum() == range_list(0, lanes).sum(k => kw(window_in(windows, at * lanes + k)))
  } by {
    sums.by_index(row(shelf), each => each, k => kw(window_in(windows, at * lanes + k)))
  }

  sums.by_index(
    totals,
    shelf => row(shelf).sum(),
    at => range_list(0, lanes).sum(k => kw(window_in(windows, at * lanes + k))),
  )
  sums.by_rows(
    totals.size,
    block => kw(window_in(windows, block)),
    at => range_list(0, lanes).sum(k => kw(window_in(windows, at * lanes + k))),
  )
  sums.without_padding(windows.size, totals.size * lanes, block => kw(window_in(windows, block)))
}

// A block's totals, as sums over its lanes.
pub proof fn Windows.block_adds_up(self, block: Int) {
  require 0 <= block < @totals.size * lanes

  spec (totals, k) = (@totals[block / lanes], block % lanes)
  claim totals.all[k] == range_list(0, lanes).sum(j => @span(block * lanes + j).width)
  claim totals.free[k] == range_list(0, lanes).sum(j => @span(block * lanes + j).free)

  spec window = window_in(@all(), block)

  sums.by_index(window.width, kw => kw, j => @span(block * lanes + j).width)
  sums.by_index(window.free, kw => kw, j => @span(block * lanes + j).free)
}

pub proof fn Windows.adds_up_by_lane(self) {
  spec all_lanes = range_list(0, @all().size * lanes)
  claim @most.all == all_lanes.sum(lane => @span(lane).width)
  claim @most.free == all_lanes.sum(lane => @span(lane).free)
  claim @low_kw == all_lanes.sum(lane => @span(lane).low)

  by_lanes(@all(), window => window.width, lane => @span(lane).width)
  by_lanes(@all(), window => window.free, lane => @span(lane).free)
  by_lanes(@all(), window => window.low, lane => @span(lane).low)
}

proof fn by_lanes(windows: [Window], row: fn(Window) -> Levels, term: fn(Int) -> Int) {
  require every block, window in windows {
    every k in 0..lanes { row(window)[k] == term(block * lanes + k) }
  }

  claim windows.sum(window => row(window).sum()) == range_list(0, windows.size * lanes).sum(term)

  if windows.size > 0 {
    spec last = windows.size - 1
    by_lanes(windows[..last], row, term)
    sums.next_row(last, term)
  }
}

pub proof fn Windows.ramped_has_spans(self, block: Int) {
  require 0 <= block < @ramped.size
  claim every k in 0..lanes { @span(block * lanes + k) == @ramped[block].span(k) }
}
