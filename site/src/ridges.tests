import ./ledger { ledger_with }

expect pieces(Ledger()).is_empty()

test "with water to spare, every ridge stands at full height" {
  expect pieces(ledger_with(2800)).all(piece => piece.height == 1)
}

test "at the low mark, it's the oldest ridges that wear down" {
  all = pieces(ledger_with(1000))
  expect [0, 450, 900, 1800, 7999].map(k => all[k].height) == [0, 0.25, 0.5, 1, 1]
}

test "a piece's age is the days since its own speck froze" {
  all = pieces(ledger_with(9000 - 1681))
  expect [0, 840, 1260, 1680].map(k => all[k].age) == [2, 1, 0.5, 0]
}
