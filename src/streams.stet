// Each random choice that a seed makes has its own stream, so that one doesn't disturb another.
// That's why naming the keys that a seed chose gives the same targets.
//
// Sheets that teachers have already printed depend on these numbers, and on the order in which each
// stream is drawn from, so never change either. "To make it again", or the seed that made a sheet,
// would then make and mark a different one, with no warning. A new choice needs a new number.
import random

pub table Stream    | number: Int {
  first_calculators | 0
  targets           | 1
  damage            | 2
  other_calculators | 3
}

pub fn Stream.start(self, seed: Int) -> random.Rng { random.stream(seed, @number) }
