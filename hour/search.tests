import ../participants { Segment }
import ./windows { Limits }

// Gives each segment a lane, and returns the price for `target` and the number of trials it took.
fn searched(offered: [Segment], target: Int) -> (Price, Size) {
  var curves = Curves(), limits = Limits(offered.size, 0)
  for lane, segment in offered {
    _ = curves.add([segment])
    limits.set(lane, 0, segment.kw, 0)
  }

  curves.finish()
  windows = limits.without_ramps()
  var search = Search(curves, windows)
  trial = search.find(:all, target)
  (trial.price, search.trials.size)
}

test "a smooth supply takes few trials" {
  offered = List.filled_by(400, at => Segment.rising(100_000, 10 * at, 10 * at + 1000))
  expect searched(offered, each(3, 10, 20, 37) * 1_000_000).1 <= 5
}

test "a large tie is found at once" {
  offered = List.filled_by(12 * lanes, at => Segment.flat(10, [-7, 0, 900][at / (4 * lanes)]))
  expect searched(offered, 1000) == (0, 1)
}

test "a few steps that are far apart are tried directly" {
  offered = [Segment.flat(10, -123_456), Segment.flat(10, 77), Segment.flat(10, 987_654_321)]
  at = each(0..3)
  (price, trials) = searched(offered, 10 * at + 5)
  expect price == offered[at].from and trials <= 4
}

test "a supply that misleads every estimate is still found by halving" {
  offered = List.filled_by(29, at => Segment.flat(1 << at, 1_000_000_000 - (1 << (29 - at))))
  at = each(0..29)
  (price, trials) = searched(offered, 1 << at)
  expect price == offered[at].from and trials <= max_estimates + 32
}
