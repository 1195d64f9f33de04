fn expect_first(remainders: [Int], count: Size) {
  var losses =
    List.filled_by(remainders.size, place => Loss { remainder: u64(remainders[place]), place })
  put_first(edit losses, count)
  expect losses[..count].map(loss => Int(loss.remainder)).sorted()
    == remainders.sorted()[remainders.size - count..]
  expect losses.map(loss => loss.place).sorted() == List.filled_by(remainders.size, place => place)
}

test "the largest losses come first" (remainders: List<u8>, pick: Size) {
  expect_first(remainders.map(remainder => Int(remainder)), pick % (remainders.size + 1))
}

test "losses that defeat every pivot are sorted" {
  // Each pivot splits off just one of the equal losses.
  expect_first(List.filled_by(100, at => if at % 10 == 3 { at } else { 1 }), each(5, 50, 99))
}
