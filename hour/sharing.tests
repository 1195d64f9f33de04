import ../participants { Kw }

data Offer { kw: Kw, rank: Int }

fn in_rank_order(sizes: [Kw]) -> List<Offer> {
  List.filled_by(sizes.size, rank => Offer { kw: sizes[rank], rank })
}

fn share_by_rank(amount: Int, offers: [Offer]) -> List<Int> {
  var rows = List<Levels>.filled(offers.size.ceil_div(lanes), [0; lanes])
  for at, offer in offers { rows[at / lanes][at % lanes] = u32(offer.kw) }
  names = offers.map(offer => offer.rank.zero_pad(9))
  shares = share(amount, rows, place => names[place])
  List.filled_by(offers.size, at => Int(shares[at / lanes][at % lanes]))
}

test "shares are in proportion to the offers" {
  expect share_by_rank(60, in_rank_order([100, 200, 0, 300])) == [10, 20, 0, 30]
  expect share_by_rank(7, in_rank_order([3, 4])) == [3, 4]
}

test "a leftover kilowatt goes to the largest lost fraction" {
  // The exact shares are 2.4, 0.9 and 2.7.
  expect share_by_rank(6, in_rank_order([8, 3, 9])) == [2, 1, 3]
}

test "equal fractions go by rank, and not by place in the list" {
  offers = [Offer { kw: 5, rank: 2 }, Offer { kw: 5, rank: 0 }, Offer { kw: 5, rank: 1 }]
  expect share_by_rank(4, offers) == [1, 2, 1]
  expect share_by_rank(5, offers) == [1, 2, 2]
}

test "products past 64 bits are exact" {
  offers = in_rank_order(List.filled(20, 1_000_000_000))
  expect share_by_rank(19_999_999_999, offers) == List.filled(19, 1_000_000_000) + [999_999_999]
}

test "each share is within a kilowatt of exact, in either order" (sizes: List<Kw>, pick: u64) {
  total = sizes.sum()
  if total == 0 { return }

  amount = 1 + Int(pick % u64(total))
  offers = in_rank_order(sizes)
  shares = share_by_rank(amount, offers)
  expect shares.sum() == amount
  expect share_by_rank(amount, offers.reversed()) == shares.reversed()
  for at, kw in sizes {
    expect (i128(shares[at]) * total - i128(kw) * amount).abs() < total
  }
}

test "remainders that differ only in their lowest bits are told apart" {
  // The total takes 37 bits, and each remainder is just the size of its offer.
  sizes = List<Kw>.filled_by(100, at => 1_000_000_000 - 99 + at)
  expect share_by_rank(1, in_rank_order(sizes)) == List.filled(99, 0) + [1]
}
