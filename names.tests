fn plain_first_repeat(names: [Str]) -> Size? {
  for at, name in names {
    if names[..at].has(name) { return at }
  }

  none
}

test "the first repeat is found, among names of any length" (names: List<Text>, picks: List<u8>) {
  var all = List<Str>()
  for name in names { all.push(name) }
  expect first_repeat(all.size, at => all[at]) == plain_first_repeat(all)
  if names.is_empty() { return }

  for pick in picks { all.push(names[pick % names.size]) }
  expect first_repeat(all.size, at => all[at]) == plain_first_repeat(all)
}

test "names that only share a slot aren't repeats" {
  names = List.filled_by(2000, at => "unit {at}")
  var all = List<Str>()
  for name in names { all.push(name) }
  expect first_repeat(all.size, at => all[at]) is none

  all.extend(["unit 1999", "unit 0"])
  expect first_repeat(all.size, at => all[at]) == 2000
}
