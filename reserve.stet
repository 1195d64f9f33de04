// Balances the market while keeping room for emergencies.

import ./market { Balance, Levels, Market }

// Each lane may give from `low` to `high` this hour. What it leaves unused above its `line`, which
// is between the two, counts as reserve.
pub data Windows { low: Levels, line: Levels, high: Levels }

pub fn Windows.set(edit self, lane: Size, low: Int, line: Int, high: Int) {
  @low.set(lane, low)
  @line.set(lane, line)
  @high.set(lane, high)
}

// The reserve that's left when the lanes are at `levels`.
pub fn Windows.room(self, levels: Levels) -> Int { @high.total() - levels.at_least(@line).total() }

// Finds the cheapest levels that add up to `supply` and leave `wanted` kilowatts of reserve, or as
// much of it as any levels could.
pub fn balance(
  market: Market,
  windows: Windows,
  supply: Int,
  wanted: Int,
  is_before: fn(Size, Size) -> Bool,
) -> Balance {
  cheapest = market.balance(windows.low, windows.high, supply, is_before)
  (line_total, high_total) = (windows.line.total(), windows.high.total())
  room = min(wanted, high_total - max(supply, line_total))
  if windows.room(cheapest.levels) >= room { return cheapest }

  // The kilowatts above the lines are rationed, so they get a market and a price of their own. That
  // price is never the higher of the two, so nobody skips a cheaper kilowatt to give a dearer one.
  ration = high_total - line_total - room
  lower = market.balance(windows.low, windows.line, supply - ration, is_before)
  upper = market.balance(windows.line, windows.high, line_total + ration, is_before)
  Balance { levels: lower.levels.plus_excess(upper.levels, windows.line), price: lower.price }
}
