import ./helpers { with_keys }

fn usual(seed: Int) -> Request { Request { seed, count: 8, max_par: 10 } }

test "any seed breaks most keys and sets eight different targets, easiest first" (seed: Int) {
  sheet = for_random_calculator(99, usual(seed))
  expect sheet.calculator.digits.size + sheet.calculator.operators.size <= 6
  expect Set.of(sheet.puzzles.map(puzzle => puzzle.target)).size == 8
  expect sheet.puzzles.map(puzzle => puzzle.par()).is_sorted()
  expect for_calculator(sheet.calculator, usual(seed)) == sheet
}

test "a sheet mixes its tricks and its pars" {
  sheet = for_calculator(with_keys("37+-x/"), usual(each(0..5)))
  expect Set.of(sheet.puzzles.map(puzzle => puzzle.hint())).size == 3
  expect Set.of(sheet.puzzles.map(puzzle => puzzle.par())).size >= 4
}

test "it sets every puzzle if asked, and refuses to set more" {
  // With only ×, nothing overshoots or divides, and there's no obvious method to beat.
  expect for_calculator(with_keys("9x"), usual(1)) fails TooFewPuzzles { found: 0 }

  keys = with_keys("7/")
  sheet = for_calculator(keys, Request { ..usual(1), count: 3 })
  expect sheet.puzzles.map(puzzle => puzzle.target) == [1, 11, 111]
  expect for_calculator(keys, Request { ..usual(1), count: 4 }) fails TooFewPuzzles { found: 3 }
}

test "a request that few calculators can meet is met with any seed" {
  request = Request { seed: each(1..=6), count: 8, max_par: 4 }
  expect for_random_calculator(99, request).puzzles.size == 8
}

test "it gives up when no calculator has enough" {
  expect for_random_calculator(99, Request { ..usual(1), count: 100 }) fails TooFewPuzzles { .. }
}

test "a seed draws 50 calculators, with two or three digits and three or four operators" (
  seed: Int,
) {
  calculators = random_calculators(99, seed)
  expect calculators.size == 50 and Set.of(calculators).size > 25
  expect calculators.all(keys => Set.of(keys.digits).size == keys.digits.size)
  expect calculators.all(keys => keys.digits.size is 2 | 3 and Set.of(keys.operators).size is 3 | 4)
}

// Four sets of three operators go with 45 pairs and 120 triples of digits, and all four with pairs.
expect Set.of(every_calculator(99)).size == 4 * (45 + 120) + 45
