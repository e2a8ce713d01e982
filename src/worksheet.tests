import ./breaking
import ./helpers { NarrowTarget, with_keys }

fn usual(seed: Int) -> Request { Request { seed, count: 8, max_par: 10 } }

test "any seed breaks most keys and sets eight different targets, easiest first" (seed: Int) {
  sheet = for_random_calculator(99, usual(seed))
  expect sheet.calculator.digits.size + sheet.calculator.operators.size <= 6
  expect Set.of(sheet.puzzles.map(puzzle => puzzle.target)).size == 8
  expect sheet.puzzles.map(puzzle => puzzle.par()).is_sorted()
  expect for_calculator(sheet.calculator, usual(seed)) == sheet
}

test "a sheet mixes its tricks and its pars" {
  sheet = for_calculator(with_keys("37+-x/"), usual(each(0..5)))
  expect Set.of(sheet.puzzles.map(puzzle => puzzle.hint())).size == 3
  expect Set.of(sheet.puzzles.map(puzzle => puzzle.par())).size >= 4
}

test "it sets every puzzle if asked, and refuses to set more" {
  // With only ×, nothing overshoots or divides, and there's no obvious method to beat.
  expect for_calculator(with_keys("9x"), usual(1)) fails :keys_have_too_few(_, 0, 8)

  keys = with_keys("7/")
  sheet = for_calculator(keys, Request { ..usual(1), count: 3 })
  expect sheet.puzzles.map(puzzle => puzzle.target) == [1, 11, 111]
  expect for_calculator(keys, Request { ..usual(1), count: 4 }) fails :keys_have_too_few(_, 3, 4)
}

test "a request that few calculators can meet is met with any seed" {
  request = Request { seed: each(1..=6), count: 8, max_par: 4 }
  expect for_random_calculator(99, request).puzzles.size == 8
}

test "it gives up when no calculator has enough" {
  expect for_random_calculator(99, Request { ..usual(1), count: 100 }) fails :none_has_enough(
    _,
    100,
  )
}

fn targets(sheet: Worksheet) -> List<Int> { sheet.puzzles.map(puzzle => Int(puzzle.target)) }

test "any of a calculator's puzzles can be chosen, and no other number can" {
  keys = with_keys(each("37+-x/", "05+x", "9-"), 99)
  found = Searches(keys).find_all().filter(puzzle => puzzle.par() <= 8)
  for target in -1..=100 {
    request = Request { seed: target, count: 2, max_par: 8, target }
    if found.first_where(puzzle => puzzle.target == target) is some(puzzle) {
      sheet = for_calculator(keys, request)
      expect sheet.puzzles.has(puzzle) and Set.of(targets(sheet)).size == 2
      expect sheet.puzzles.map(row => (row.par(), row.target)).is_sorted()
    } else {
      expect for_calculator(keys, request) fails :keys_cannot_set(_, target, _)
    }
  }
}

test "the rest differ from the chosen target, just as if the program had picked it first" (
  seed: Int,
) {
  keys = with_keys("37+-x/", 99)
  first_pick = targets(for_calculator(keys, Request { ..usual(seed), count: 1 }))[0]
  expect for_calculator(keys, Request { ..usual(seed), target: first_pick }).puzzles
    == for_calculator(keys, usual(seed)).puzzles
}

test "a sheet with a chosen target still mixes its tricks and its pars" {
  request = Request { ..usual(each(0..5)), target: each(4, 111, 259) }
  sheet = for_calculator(with_keys("37+-x/"), request)
  expect Set.of(sheet.puzzles.map(puzzle => puzzle.hint())).size == 3
  expect Set.of(sheet.puzzles.map(puzzle => puzzle.par())).size >= 4
}

test "a seed keeps its calculator just when that can set the target" (
  seed: Int,
  target: NarrowTarget,
) {
  usual_keys = for_random_calculator(99, usual(seed)).calculator
  is_puzzle =
    Searches(usual_keys).find_all().any(puzzle => puzzle.target == target and puzzle.par() <= 10)
  request = Request { ..usual(seed), target }
  sheet = for_random_calculator(99, request)
  expect targets(sheet).has(target)
  expect (sheet.calculator == usual_keys) == is_puzzle
  expect for_calculator(sheet.calculator, request) == sheet
}

test "a refusal counts only the calculators that can set the target" {
  request = Request { seed: each(1, 2), count: 9, max_par: 4, target: 72 }
  pools = breaking.every_calculator(99)
    .map(keys => Searches(keys).find_all().filter(puzzle => puzzle.par() <= 4))
  usable = pools.filter(pool => pool.any(puzzle => puzzle.target == 72))
  most = usable.map(pool => pool.size).max() else panic("8 × 9 is a puzzle")
  expect most < 9 and pools.any(pool => pool.size >= 9)
  expect for_random_calculator(99, request) fails :none_has_enough(most, 9)

  // Four presses only join two digits, and 97 is a prime.
  expect for_random_calculator(99, Request { ..request, target: 97 }) fails :none_can_set(97, 4)
}
