test "each stream keeps the number that printed sheets were made with" (seed: Int) {
  (stream, number) = each(
    (Stream.first_calculators, 0),
    (Stream.targets, 1),
    (Stream.damage, 2),
    (Stream.other_calculators, 3),
  )
  var named = stream.start(seed), numbered = random.stream(seed, number)
  expect named.below(1 << 40) == numbered.below(1 << 40)
}
