import ./calculator { Digit }
import ./helpers { puzzle_for, with_keys }
import ./model

fn tricks_for(keys: Str, target: Int) -> List<Trick>? { puzzle_for(keys, target)?.tricks }

test "each trick is recognized" {
  expect tricks_for("7+/", 111) == [:divide, :overshoot(777)]
  expect tricks_for("19+-", 98) == [:overshoot(99)]
  expect tricks_for("7+x", 49) == [:shortcut(14)]
}

test "a target that can be typed, or just added up, isn't set" {
  expect tricks_for("37+x/", each(0, 3, 73, 777, 10, 40)) is none
}

test "a saving of two presses isn't several" {
  expect tricks_for("3+x", 9) is none  // 3 × 3 = against 3 + 3 + 3 =
  expect tricks_for("35+x", 15) is none
}

test "a trick doesn't count if a plain route ties with it" {
  expect tricks_for("13+-", 2) is none  // 3 − 1 or 1 + 1
  expect tricks_for("28+/", 4) is none  // 8 ÷ 2 or 2 + 2
}

fn expect_same_as_model(keys: Calculator) {
  reached = model.explore(keys)
  undivided =
    model.explore(Calculator { ..keys, operators: keys.operators.filter(op => op != :divide) })
  obvious = model.explore(Calculator {
    ..keys,
    operators: keys.operators.filter(op => op is :add | :subtract),
  })

  var expected = List<(Int, Int, List<Trick>)>()
  for target in 1..=keys.largest {
    if "{target}".bytes.all(letter => keys.digits.any(digit => digit == letter - '0')) { continue }
    best = reached.get(target) else continue
    var tricks = List<Trick>()
    if (undivided.get(target)?.press_count else Int.max_value()) > best.press_count {
      tricks.push(:divide)
    }

    if best.peak > target { tricks.push(:overshoot(best.peak)) }
    if obvious.get(target) is some(slow) and slow.press_count - best.press_count > 2 {
      tricks.push(:shortcut(slow.press_count))
    }

    if not tricks.is_empty() { expected.push((target, best.press_count, tricks)) }
  }

  found = Searches(keys).find_all()
  expect found.map(puzzle => (Int(puzzle.target), Int(puzzle.par()), puzzle.tricks)) == expected
  expect found.all(puzzle => puzzle.displays().last() == puzzle.target)
}

test "the targets and their tricks match the model's" (
  digits: [Digit; 2],
  operators: [Operator; 4],
) {
  expect_same_as_model(Calculator { digits, operators, largest: 99 })
}

type SomeDigits = List<Digit> where 1 <= it.size <= 5

test "they match with up to five digit keys" (digits: SomeDigits, operators: [Operator; 3]) {
  expect_same_as_model(Calculator { digits, operators, largest: 99 })
}

test "they match on wider displays" {
  set_time_limit(120s)
  (keys, largest) = each(
    ("37+-x/", 999),
    ("105+x/", 999),
    ("2468-/", 999),
    ("56789-", 999),
    ("7+-x/", 9999),
    ("09-x/", 9999),
  )
  expect_same_as_model(with_keys(keys, largest))
}

test "each obstacle is recognized, and the par is blamed only if it's the only one" {
  expect Searches(with_keys("37+x/")).obstacle(73, max_par: 10) == :typable
  expect Searches(with_keys("24+-x")).obstacle(365, max_par: 10) == :out_of_reach
  expect Searches(with_keys("37+x/")).obstacle(0, max_par: 10) == :typable
  expect Searches(with_keys("37+x/")).obstacle(each(-1, 1000), max_par: 10) == :out_of_reach
  expect Searches(with_keys("3+x")).obstacle(9, max_par: each(3, 10)) == :no_idea
  expect Searches(with_keys("7+/")).obstacle(111, max_par: 5) == :par_too_high(6)
  expect Searches(with_keys("7+/")).obstacle(111, max_par: 6) is none
}

test "a number has an obstacle just when it isn't among the puzzles" (
  digits: [Digit; 2],
  operators: [Operator; 3],
) {
  keys = Calculator { digits, operators, largest: 99 }
  searches = Searches(keys)
  found = searches.find_all().filter(puzzle => puzzle.par() <= 7).map(puzzle => puzzle.target)
  for target in 1..=keys.largest {
    expect (searches.obstacle(target, max_par: 7) is none) == found.has(target)
  }
}
