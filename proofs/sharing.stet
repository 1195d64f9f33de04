// Why the shares add up, and why there's always someone to take a kilowatt that's left over.

part of sharing

spec fn Ratio.quotient(self, kw: Int) -> Int {
  opaque
  kw * @amount / @total
}

spec fn Ratio.remainder(self, kw: Int) -> Int {
  opaque
  kw * @amount % @total
}

proof fn divides(ratio: Ratio, kw: Int) {
  about ratio.remainder(kw)

  require kw >= 0

  claim ratio.quotient(kw) * ratio.total + ratio.remainder(kw) == kw * ratio.amount
  claim 0 <= ratio.remainder(kw) < ratio.total
  claim 0 <= ratio.quotient(kw) <= kw - Int(ratio.remainder(kw) > 0)

  unfold ratio.quotient(kw)
  unfold ratio.remainder(kw)
  mul_monotonic(ratio.amount, ratio.total, kw)
}

// Rounding `fraction` down loses under a quarter of a kilowatt. The shift loses under one more.
proof fn estimate_is_close(ratio: Ratio, kw: Level) {
  spec estimate = kw * ratio.fraction / (1 << 32)
  claim 0 <= kw * ratio.amount - estimate * ratio.total < 2 * ratio.total

  spec error = ratio.amount * (1 << 32) - ratio.fraction * ratio.total
  prove 0 <= error * kw <= ratio.total * terawatt
}

// The top bits of what an offer lost by rounding down.
spec fn Ratio.loss(self, kw: Int) -> Int {
  opaque
  @remainder(kw) / (1 << @shift())
}

proof fn loss_fits(ratio: Ratio, kw: Int) {
  require kw >= 0
  claim 0 <= ratio.loss(kw) <= ratio.total >> ratio.shift()
  claim ratio.loss(kw) == 0 or ratio.remainder(kw) > 0

  unfold ratio.loss(kw)
}

// Whether the offer lost something, and its loss is at least `mark`.
spec fn Ratio.reaches(self, kw: Int, mark: Int) -> Bool { @remainder(kw) > 0 and @loss(kw) >= mark }

spec fn Ratio.count_in_row(self, row: [Level], mark: Int) -> Int {
  row.count(kw => @reaches(kw, mark))
}

spec fn Ratio.count_reaching(self, offers: [Levels], mark: Int) -> Int {
  offers.sum(row => @count_in_row(row, mark))
}

spec fn Ratio.rounded_row(self, row: [Level]) -> Int { row.sum(kw => @quotient(kw)) }

// The kilowatts that are left once every share is rounded down.
spec fn Ratio.left_by(self, offers: [Levels]) -> Int {
  @amount - offers.sum(row => @rounded_row(row))
}

proof fn row_losses(ratio: Ratio, row: [Level]) {
  spec lost = row.sum() * ratio.amount - ratio.rounded_row(row) * ratio.total
  claim 0 <= lost <= ratio.count_in_row(row, 0) * (ratio.total - 1)

  if row.size > 0 {
    row_losses(ratio, row[..row.size - 1])
    divides(ratio, row[row.size - 1])
    loss_fits(ratio, row[row.size - 1])
  }
}

proof fn all_losses(ratio: Ratio, offers: [Levels]) {
  spec lost = kw_in(offers) * ratio.amount - offers.sum(row => ratio.rounded_row(row)) * ratio.total
  claim 0 <= lost <= ratio.count_reaching(offers, 0) * (ratio.total - 1)

  if offers.size > 0 {
    all_losses(ratio, offers[..offers.size - 1])
    row_losses(ratio, offers[offers.size - 1])
  }
}

// The lost fractions add up to what's left, so more than that many offers lost one.
proof fn enough_lost(ratio: Ratio, offers: [Levels]) {
  require ratio.total == kw_in(offers)

  spec left = ratio.left_by(offers)
  claim left == 0 or 0 < left < ratio.count_reaching(offers, 0)

  all_losses(ratio, offers)
  prove 0 <= left * ratio.total <= ratio.count_reaching(offers, 0) * (ratio.total - 1)
}

// Whether each share is its exact one, rounded down or up.
spec fn Ratio.rounds(self, offers: [Levels], shares: [Levels]) -> Bool {
  shares.size == offers.size and every at, row in offers {
    every k in 0..lanes {
      0 <= shares[at][k] - @quotient(row[k]) <= Int(@remainder(row[k]) > 0)
    }
  }
}

// Whether the offer at `place` lost something, and hasn't been repaid.
spec fn Ratio.owes(self, offers: [Levels], shares: [Levels], place: Int) -> Bool {
  (at, k) = (place / lanes, place % lanes)
  0 <= place
    and at < offers.size
    and at < shares.size
    and @remainder(offers[at][k]) > 0
    and shares[at][k] == @quotient(offers[at][k])
}

// Whether these losses are in order of place, all before `end`, and too small to reach `high`.
spec fn Ratio.are_close(self, offers: [Levels], close: [Loss], end: Int, high: Int) -> Bool {
  (every loss in close {
    (at, k) = (loss.place / lanes, loss.place % lanes)
    loss.place < end
      and at < offers.size
      and @remainder(offers[at][k]) > 0
      and @loss(offers[at][k]) < high
  }) and close.all_distinct(loss => loss.place)
}

proof fn reaching_in_row(ratio: Ratio, row: Levels, losses: Row, mark: Int) {
  require mark > 0, every k in 0..lanes { losses[k] == ratio.loss(row[k]) }
  claim every k in 0..lanes { (losses[k] >= mark) == ratio.reaches(row[k], mark) }
  claim losses.count(loss => loss >= mark) == ratio.count_in_row(row, mark)

  prove every k in 0..lanes { (losses[k] >= mark) == ratio.reaches(row[k], mark) } by {
    loss_fits(ratio, row[k])
  }

  prove every n in 0..=lanes {
    losses[..n].count(loss => loss >= mark) == ratio.count_in_row(row[..n], mark)
  }
}

proof fn none_are_close(ratio: Ratio, row: [Level], from: Int, to: Int, low: Int, high: Int) {
  require 0 <= from <= to <= row.size, low < high
  require every k in from..to { not (low <= ratio.loss(row[k]) < high) }
  claim ratio.count_in_row(row[..to], low) - ratio.count_in_row(row[..to], high)
    == ratio.count_in_row(row[..from], low) - ratio.count_in_row(row[..from], high)

  if from < to { none_are_close(ratio, row, from, to - 1, low, high) }
}

proof fn is_within_one(ratio: Ratio, kw: Int, given: Int) {
  require kw >= 0, 0 <= given - ratio.quotient(kw) <= Int(ratio.remainder(kw) > 0)
  claim (given * ratio.total - kw * ratio.amount).abs() < ratio.total

  divides(ratio, kw)
  cases given == ratio.quotient(kw)
}
