// Why the shares add up, and why there's always someone to take a kilowatt that's left over.

part of sharing

spec fn Ratio.quotient(self, kw: Int) -> Int {
  opaque
  kw * @amount / @total
}

spec fn Ratio.remainder(self, kw: Int) -> Int {
  opaque
  kw * @amount % @total
}

proof fn divides(ratio: Ratio, kw: Int) {
  about ratio.remainder(kw)

  require kw >= 0

  claim ratio.quotient(kw) * ratio.total + ratio.remainder(kw) == kw * ratio.amount
  claim 0 <= ratio.remainder(kw) < ratio.total
  claim 0 <= ratio.quotient(kw) <= kw - Int(ratio.remainder(kw) > 0)
}

// Rounding `fraction` down loses under a quarter of a kilowatt. The shift loses under one more.
proof fn estimate_is_close(ratio: Ratio, kw: Level) {
  spec estimate = kw * ratio.fraction / (1 << 32)
  claim 0 <= kw * ratio.amount - estimate * ratio.total < 2 * ratio.total

  spec error = ratio.amount * (1 << 32) - ratio.fraction * ratio.total
  prove 0 <= error * kw <= ratio.total * terawatt
}

// The top bits of what an offer lost by rounding down.
spec fn Ratio.loss(self, kw: Int) -> Int {
  opaque
  @remainder(kw) / (1 << @shift())
}

proof fn loss_fits(ratio: Ratio, kw: Int) {
  require kw >= 0
  claim 0 <= ratio.loss(kw) <= ratio.total >> ratio.shift()
  claim ratio.loss(kw) == 0 or ratio.remainder(kw) > 0
}

// Whether the offer lost something, and its loss is at least `mark`.
spec fn Ratio.reaches(self, kw: Int, mark: Int) -> Bool { @remainder(kw) > 0 and @loss(kw) >= mark }

spec fn Ratio.count_in_row(self, row: [Level], mark: Int) -> Int {
  row.count(kw => @reaches(kw, mark))
}

spec fn Ratio.count_reaching(self, offers: [Levels], mark: Int) -> Int {
  offers.sum(row => @count_in_row(row, mark))
}

spec fn Ratio.rounded_row(self, row: [Level]) -> Int { row.sum(kw => @quotient(kw)) }

// The kilowatts that are left once every share is rounded down.
spec fn Ratio.left_by(self, offers: [Levels]) -> Int {
  @amount - offers.sum(row => @rounded_row(row))
}

proof fn row_losses(ratio: Ratio, row: [Level]) {
  spec lost = row.sum() * ratio.amount - ratio.rounded_row(row) * ratio.total
  claim 0 <= lost <= ratio.count_in_row(row, 0) * (ratio.total - 1)

  if row.size > 0 {
    row_losses(ratio, row[..row.size - 1])
    loss_fits(ratio, row[row.size - 1])
  }
}

proof fn all_losses(ratio: Ratio, offers: [Levels]) {
  spec lost = kw_in(offers) * ratio.amount - offers.sum(row => ratio.rounded_row(row)) * ratio.total
  claim 0 <= lost <= ratio.count_reaching(offers, 0) * (ratio.total - 1)

  if offers.size > 0 {
    all_losses(ratio, offers[..offers.size - 1])
    row_losses(ratio, offers[offers.size - 1])
  }
}

// The lost fractions add up to what's left, so more than that many offers lost one.
proof fn enough_lost(ratio: Ratio, offers: [Levels]) {
  require ratio.total == kw_in(offers)

  spec left = ratio.left_by(offers)
  claim left == 0 or 0 < left < ratio.count_reaching(offers, 0)

  all_losses(ratio, offers)
}

// Whether each share is its exact one, rounded down or up.
spec fn Ratio.rounds(self, offers: [Levels], shares: [Levels]) -> Bool {
  shares.size == offers.size and every at, row in offers {
    every k in 0..lanes {
      0 <= shares[at][k] - @quotient(row[k]) <= Int(@remainder(row[k]) > 0)
    }
  }
}

spec fn Ratio.lost_at(self, offers: [Levels], place: Int) -> Int {
  @remainder(kw_at(offers, place))
}

spec fn Ratio.is_up(self, offers: [Levels], shares: [Levels], place: Int) -> Bool {
  kw_at(shares, place) > @quotient(kw_at(offers, place))
}

spec fn is_listed(close: [Loss], place: Int) -> Bool {
  any loss in close { loss.place == place }
}

// Whether each offer that's rounded up lost at least as much as each one that isn't.
spec fn Ratio.ranks(self, offers: [Levels], shares: [Levels]) -> Bool {
  every up in 0..offers.size * lanes {
    every down in 0..offers.size * lanes {
      not @is_up(offers, shares, up)
        or @is_up(offers, shares, down)
        or @lost_at(offers, up) >= @lost_at(offers, down)
    }
  }
}

// Whether these are all the losses before `end` that reach `low` and not `high`, once each.
spec fn Ratio.are_close(
  self,
  offers: [Levels],
  close: [Loss],
  end: Int,
  low: Int,
  high: Int,
) -> Bool {
  close.all_distinct(loss => loss.place)
    and (every loss in close {
      loss.place < end
        and loss.remainder == @lost_at(offers, loss.place)
        and @is_close(kw_at(offers, loss.place), low, high)
    })
    and every place in 0..end {
      not @is_close(kw_at(offers, place), low, high) or is_listed(close, place)
    }
}

spec fn Ratio.is_close(self, kw: Int, low: Int, high: Int) -> Bool {
  @reaches(kw, low) and @loss(kw) < high
}

// Whether these are the largest of the losses that haven't been repaid.
spec fn Ratio.are_waiting(self, offers: [Levels], shares: [Levels], close: [Loss]) -> Bool {
  opaque

  @ranks(offers, shares) and close.all_distinct(loss => loss.place) and every loss in close {
    @is_waiting(offers, shares, loss) and every place in 0..offers.size * lanes {
      @is_up(offers, shares, place)
        or is_listed(close, place)
        or @lost_at(offers, place) <= loss.remainder
    }
  }
}

spec fn Ratio.is_waiting(self, offers: [Levels], shares: [Levels], loss: Loss) -> Bool {
  loss.place < offers.size * lanes
    and loss.remainder == @lost_at(offers, loss.place)
    and loss.remainder > 0
    and not @is_up(offers, shares, loss.place)
}

proof fn close_are_waiting(
  ratio: Ratio,
  offers: [Levels],
  shares: [Levels],
  close: [Loss],
  low: Int,
  high: Int,
) {
  require ratio.are_close(offers, close, offers.size * lanes, low, high), shares.size == offers.size
  require every at, row in offers {
    every k in 0..lanes {
      shares[at][k] == ratio.quotient(row[k]) + Int(ratio.reaches(row[k], high))
    }
  }

  claim ratio.are_waiting(offers, shares, close)

  prove every place in 0..offers.size * lanes {
    ratio.is_up(offers, shares, place) == ratio.reaches(kw_at(offers, place), high)
  }
}

proof fn naming_keeps_waiting(
  ratio: Ratio,
  offers: [Levels],
  shares: [Levels],
  close: [Loss],
  named: [Loss],
) {
  require ratio.are_waiting(offers, shares, close), named.size == close.size
  require every at, loss in named {
    loss.place == close[at].place and loss.remainder == close[at].remainder
  }

  claim ratio.are_waiting(offers, shares, named)

  prove every at, loss in close {
    named[at].place == loss.place and is_listed(named, loss.place)
  }
}

proof fn ranking_keeps_waiting(
  ratio: Ratio,
  offers: [Levels],
  shares: [Levels],
  close: [Loss],
  ranked: [Loss],
) {
  require ratio.are_waiting(offers, shares, close), is_permutation(ranked, close)
  claim ratio.are_waiting(offers, shares, ranked)

  prove every loss in close { is_listed(ranked, loss.place) }
}

proof fn repaid_are_ranked(
  ratio: Ratio,
  offers: [Levels],
  before: [Levels],
  after: [Levels],
  close: [Loss],
  count: Int,
) {
  require ratio.are_waiting(offers, before, close), ranking.is_split(close, count)
  require every at, loss in close { ratio.is_up(offers, after, loss.place) == (at < count) }
  require every place in 0..offers.size * lanes {
    is_listed(close, place) or kw_at(after, place) == kw_at(before, place)
  }

  claim ratio.ranks(offers, after)
}

proof fn read_excess(ratio: Ratio, offers: [Levels], shares: [Levels], place: Int) {
  require ratio.rounds(offers, shares),
    ratio.total == kw_in(offers),
    0 <= place < offers.size * lanes
  claim excess(ratio.amount, offers, shares, place)
    == (if ratio.is_up(offers, shares, place) { ratio.total } else { 0 })
      - ratio.lost_at(offers, place)
  claim 0 <= ratio.lost_at(offers, place) < ratio.total
}

proof fn reaching_in_row(ratio: Ratio, row: Levels, losses: Row, mark: Int) {
  require mark > 0, every k in 0..lanes { losses[k] == ratio.loss(row[k]) }
  claim every k in 0..lanes { (losses[k] >= mark) == ratio.reaches(row[k], mark) }
  claim losses.count(loss => loss >= mark) == ratio.count_in_row(row, mark)
}

proof fn none_are_close(ratio: Ratio, row: [Level], from: Int, to: Int, low: Int, high: Int) {
  require 0 <= from <= to <= row.size, low < high
  require every k in from..to { not (low <= ratio.loss(row[k]) < high) }
  claim ratio.count_in_row(row[..to], low) - ratio.count_in_row(row[..to], high)
    == ratio.count_in_row(row[..from], low) - ratio.count_in_row(row[..from], high)

  if from < to { none_are_close(ratio, row, from, to - 1, low, high) }
}

proof fn is_within_one(ratio: Ratio, kw: Int, given: Int) {
  require kw >= 0, 0 <= given - ratio.quotient(kw) <= Int(ratio.remainder(kw) > 0)
  claim (given * ratio.total - kw * ratio.amount).abs() < ratio.total
}
