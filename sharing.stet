// The rule by which equally priced participants share.

import sorted
import ./participants { Kw }

// What one participant offers at the shared price.
pub data Offer { kw: Kw, participant: Size }

// Divides `amount` in proportion to the offers, rounding down. The kilowatts that this leaves go
// one each to those who lost the largest fractions, and among equal fractions to the first
// participants.
pub fn share(amount: Int, offers: [Offer], is_before: fn(Size, Size) -> Bool) -> List<Int> {
  require 0 < amount <= offers.sum(offer => offer.kw)
  tested claim result.size == offers.size and result.sum() == amount
  tested claim every at, offer in offers { 0 <= result[at] <= offer.kw }

  total = offers.sum(offer => offer.kw)
  var shares = List<Int>(), losses = List<Loss>(), left = amount
  for at, offer in offers {
    (kw, remainder) = scale(offer.kw, amount, total)
    shares.push(kw)
    losses.push(Loss { remainder, participant: offer.participant, at })
    left -= kw
  }

  // The lost fractions add up to `left`, so more than that many offers lost one.
  sorted.select_nth(edit losses, left, (a, b) => {
    if a.remainder == b.remainder {
      is_before(a.participant, b.participant)
    } else {
      a.remainder > b.remainder
    }
  })

  for loss in losses[..left] { shares[loss.at] += 1 }
  shares
}

// The offer at `at` lost `remainder / total` of a kilowatt by rounding down.
data Loss { remainder: Int, participant: Size, at: Size }

// Returns the quotient and remainder of `kw * amount / total`.
fn scale(kw: Kw, amount: Int, total: Int) -> (Int, Int) {
  require 0 < amount <= total

  product = i128(kw) * amount
  quotient = product / total
  (Int(quotient), Int(product - quotient * total))
}
