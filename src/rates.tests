fn rate(board: Name, boots: Size, total: Size) -> Rate {
  Rate { board, share: Share { boots }, others: total - boots }
}

test "a rate's halves are rounded up" {
  expect rate("a", 1, 32).hundredths() == 313 and rate("a", 1, 20_000).hundredths() == 1
  expect rate("a", 1, 3).hundredths() == 3333 and rate("a", 1, 20_001).hundredths() == 0
}

test "boards go by their rates before rounding, then by their boots, and then in byte order" {
  expected: List<Rate> = [
    rate("c", 2, 6),
    rate("Z", 1, 3),
    rate("a", 1, 3),
    rate("b", 3333, 10_000),
    rate("e", 1, 30_000),
    rate("d", 0, 40_000),
  ]
  expect highest_first(expected.reversed()) == expected
}
