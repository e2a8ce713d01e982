test "a seed draws 50 calculators, with two or three digits and three or four operators" (
  seed: Int,
) {
  calculators = random_calculators(99, seed)
  expect calculators.size == 50 and Set.of(calculators).size > 25
  expect calculators.all(keys => Set.of(keys.digits).size == keys.digits.size)
  expect calculators.all(keys => keys.digits.size is 2 | 3 and Set.of(keys.operators).size is 3 | 4)
}

// Four sets of three operators go with 45 pairs and 120 triples of digits, and all four with pairs.
expect Set.of(every_calculator(99)).size == 4 * (45 + 120) + 45
