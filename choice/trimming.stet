// Improves a draft by trying what its plants would rather do at the draft's own prices. The most
// promising changes are tried first, so a dear plant that isn't needed is found in any size of
// fleet.

import ../plan/planner { Planner }
import ./bidder { Prices }
import ./drafts { Change, Draft }
import ./gauge { Gauge }
import ./outlook { Fines, Outlook }

const rounds = 4

// Gives up once it has divided `most_hours`. Returns how many rounds it took.
pub fn trim(
  edit planning: Planner,
  edit draft: Draft,
  plants: [Size],
  gauge: Gauge,
  most_hours: Int,
) -> Int {
  // No saving is worth a fault, and each kind of fault far outweighs the next.
  missing = gauge.most_cost
  fines = Fines { shortage: 1.0e4 * missing, surplus: 1.0e2 * missing, missing }
  for round in 1..=rounds {
    prices = draft.hours.map(hour => Prices { power: F64(hour.schedule.price else 0) })
    view = Outlook(planning, draft, prices, fines)

    // The bids that mend a fault come first, from the cheapest, and then the greatest savings.
    bids = plants.filter_map(at => view.bid(at)).sorted_by(bid => (bid.relief <= 0.0, -bid.saving))
    var is_improved = false
    for bid in bids {
      for change in changes(bid.at, draft.rotas[bid.at].runs(), bid.bidder.rota.runs()) {
        if draft.hours_tried >= most_hours { return round }
        is_improved |= draft.try_changes(edit planning, [change])
      }
    }

    if not is_improved { return round }
  }

  rounds
}

// Each stretch of hours in which the generator at `at` wishes to do other than it does.
fn changes(at: Size, runs: [Bool], wishes: [Bool]) -> List<Change> {
  var all = List<Change>()
  for hour, wish in wishes {
    if wish == runs[hour] { continue }
    if edit all.last() is some(last) and last.to == hour and last.runs == wish {
      last.to += 1
    } else {
      all.push(Change { at, from: hour, to: hour + 1, runs: wish })
    }
  }

  all
}
