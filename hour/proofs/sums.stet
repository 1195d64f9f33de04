// Lemmas for adding up the same numbers by lane, by block and by participant.

import ../curves { lanes }
import ../windows { Levels, kw_in }

pub proof fn by_index<T: Exact>(items: [T], value: fn(T) -> Int, term: fn(Int) -> Int) {
  require every at, item in items { value(item) == term(at) }
  claim items.sum(value) == range_list(0, items.size).sum(term)

  if items.size > 0 { by_index(items[..items.size - 1], value, term) }
}

pub proof fn by_rows(count: Int, cell: fn(Int) -> Int, row: fn(Int) -> Int) {
  require count >= 0
  require every at in 0..count {
    row(at) == range_list(0, lanes).sum(k => cell(at * lanes + k))
  }

  claim range_list(0, count).sum(row) == range_list(0, count * lanes).sum(cell)

  if count > 0 {
    by_rows(count - 1, cell, row)
    next_row(count - 1, cell)
  }
}

pub proof fn next_row(at: Int, cell: fn(Int) -> Int) {
  require at >= 0
  claim range_list(0, (at + 1) * lanes).sum(cell)
    == range_list(0, at * lanes).sum(cell) + range_list(0, lanes).sum(k => cell(at * lanes + k))

  prove every end in 0..=lanes {
    range_list(0, at * lanes + end).sum(cell)
      == range_list(0, at * lanes).sum(cell) + range_list(0, end).sum(k => cell(at * lanes + k))
  }
}

// The rows' total, if each has the terms of one of these blocks.
pub proof fn by_blocks(rows: [Levels], blocks: [Int], term: fn(Int) -> Int) {
  require rows.size == blocks.size
  require every at, row in rows {
    every k in 0..lanes { row[k] == term(blocks[at] * lanes + k) }
  }

  claim kw_in(rows) == blocks.sum(block => range_list(0, lanes).sum(k => term(block * lanes + k)))

  if rows.size > 0 {
    spec last = rows.size - 1
    by_blocks(rows[..last], blocks[..last], term)
    spec first = blocks[last] * lanes
    by_index(rows[last], kw => kw, k => term(first + k))
  }
}

pub proof fn without_padding(count: Int, padded: Int, term: fn(Int) -> Int) {
  require 0 <= count <= padded, every at in count..padded { term(at) == 0 }
  claim range_list(0, padded).sum(term) == range_list(0, count).sum(term)

  if count < padded { without_padding(count, padded - 1, term) }
}

// Where `item` first is in the list, or else the list's size.
pub spec fn position_in(items: [Size], item: Int) -> Int {
  opaque

  claim 0 <= result <= items.size and (result == items.size or items[result] == item)
  claim every at in 0..result { items[at] != item }

  items.find_where(each => each == item) else items.size
}

// Whether the list has only numbers below `count`, and has none of them twice.
pub spec fn are_picked(picked: [Size], count: Int) -> Bool {
  every at, item in picked { item < count and position_in(picked, item) == at }
}

// A sum needs only the picked terms, in any order, if the rest are zero.
pub proof fn by_picked(picked: [Size], count: Int, term: fn(Int) -> Int) {
  require are_picked(picked, count)
  require every item in 0..count { position_in(picked, item) < picked.size or term(item) == 0 }
  claim picked.sum(item => term(item)) == range_list(0, count).sum(term)

  by_first_picked(picked, picked.size, count, term)
}

proof fn by_first_picked(picked: [Size], end: Int, count: Int, term: fn(Int) -> Int) {
  require are_picked(picked, count), 0 <= end <= picked.size
  claim picked[..end].sum(item => term(item))
    == range_list(0, count)
      .sum(item => if position_in(picked, item) < end { term(item) } else { 0 })

  if end > 0 {
    by_first_picked(picked, end - 1, count, term)
    sum_differs_at(
      range_list(0, count),
      picked[end - 1],
      item => if position_in(picked, item) < end { term(item) } else { 0 },
      item => if position_in(picked, item) < end - 1 { term(item) } else { 0 },
    )
  }
}

// Whether the list has each number below its size, once.
pub spec fn is_order(order: [Size]) -> Bool {
  are_picked(order, order.size)
    and every at in 0..order.size { position_in(order, at) < order.size }
}

// The lanes have the participants in this order, and then padding.
pub proof fn reordered(
  order: [Size],
  padded: Int,
  by_lane: fn(Int) -> Int,
  by_participant: fn(Int) -> Int,
) {
  require is_order(order), order.size <= padded
  require every lane, at in order { by_lane(lane) == by_participant(at) }
  require every lane in order.size..padded { by_lane(lane) == 0 }
  claim range_list(0, padded).sum(by_lane) == range_list(0, order.size).sum(by_participant)

  without_padding(order.size, padded, by_lane)
  by_index(order, at => by_participant(at), by_lane)
  by_picked(order, order.size, by_participant)
}

// If the terms reach their bounds in all, each one does.
pub proof fn all_at_bounds(count: Int, term: fn(Int) -> Int, bound: fn(Int) -> Int) {
  require every at in 0..count { term(at) <= bound(at) }
  claim range_list(0, count).sum(term) <= range_list(0, count).sum(bound)
  claim if range_list(0, count).sum(term) == range_list(0, count).sum(bound) {
    every at in 0..count { term(at) == bound(at) }
  }

  if count > 0 { all_at_bounds(count - 1, term, bound) }
}

pub proof fn in_two_parts(first: Int, second: Int, term: fn(Int) -> Int) {
  require first >= 0, second >= 0
  claim range_list(0, first + second).sum(term)
    == range_list(0, first).sum(term) + range_list(0, second).sum(at => term(first + at))

  if second > 0 { in_two_parts(first, second - 1, term) }
}
