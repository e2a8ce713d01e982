import ./helpers { puzzle_for }

// Each case was worked out by hand, from the route beside it.
test "a puzzle's hint and explanation name its own tricks" {
  (keys, target, hint, words) = each(
    // 3 ÷ 3 + 3 7 =
    ("37+-x/", 38, "Division helps.", "divides"),
    // 9 9 − 1 =
    ("19+-", 98, "Go past it, then come back.", "overshoots to 99"),
    // 7 × 7 =, against adding up seven 7s
    ("7+x", 49, "Multiplying saves presses.", "would take 14 presses without × or ÷"),
    // 7 × 7 − 7 =, against adding up six 7s or taking five from 77
    (
      "7+-x",
      42,
      "Go past it, then come back.",
      "overshoots to 49; would take 12 presses without × or ÷",
    ),
    // 2 2 2 ÷ 2 =, where + and − can't make an odd number from 2s.
    ("2+-/", 111, "Division helps.", "divides; overshoots to 222"),
    // 3 3 3 ÷ 3 =, against 33 + 33 + 33 + 3 + 3 + 3 + 3
    (
      "3+/",
      111,
      "Division helps.",
      "divides; overshoots to 333; would take 17 presses without × or ÷",
    ),
  )
  puzzle = puzzle_for(keys, target) else panic("not a puzzle")
  expect puzzle.hint().words == hint
  expect explanation(puzzle) == words
}

test "the hint fits the key's route where one that multiplies ties with one that divides" {
  puzzle = puzzle_for("37+-x/", 991) else panic("not a puzzle")
  expect puzzle.operators() == [:subtract, :divide, :add]
  expect puzzle.hint().words == "Division helps."
}
