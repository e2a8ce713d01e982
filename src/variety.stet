// Chooses puzzles that differ from each other in par, trick, opening and size.
import ./puzzles { Puzzle }

// `at` is a puzzle's position in the pool.
data Candidate { at: Size, penalty: Int }

fn find_best(candidates: [Candidate]) -> Size? {
  candidates.find_min_by(candidate => candidate.penalty)
}

// Repeatedly takes the puzzle that's least like those already taken. It starts with the one at
// `first`, if that's given.
pub fn choose_varied(pool: [Puzzle], count: Size, first: Size?) -> List<Puzzle> {
  require count <= pool.size
  proved require if first is some(at) { at < pool.size and count > 0 }
  proved require pool.all_distinct(puzzle => puzzle.target)
  claim result.size == count and every puzzle in result { pool.has(puzzle) }
  claim result.all_distinct(puzzle => puzzle.target)
  claim if first is some(at) { result[0] == pool[at] }

  var chosen = List<Puzzle>()
  var candidates = List.filled_by(pool.size, at => Candidate { at, penalty: dullness(pool[at]) })
  var next = first else find_best(candidates)
  for _ in 0..count {
    invariant candidates.all_distinct(candidate => candidate.at)

    // No target that has been chosen is still a candidate, so none is chosen twice.
    invariant every candidate in candidates {
      candidate.at < pool.size
        and every puzzle in chosen { puzzle.target != pool[candidate.at].target }
    }

    invariant if first is some(at) {
      if chosen.is_empty() { next == at and candidates[at].at == at } else { chosen[0] == pool[at] }
    }

    puzzle = pool[candidates.remove(next else panic("the pool is big enough")).at]
    for edit candidate in candidates { candidate.penalty += likeness(puzzle, pool[candidate.at]) }
    chosen.push(puzzle)
    next = find_best(candidates)
  }

  chosen
}

// A long chain of operations is more work than insight, and a lone subtraction is neither.
fn dullness(puzzle: Puzzle) -> Int {
  operators = puzzle.operators()
  if operators == [:subtract] { 6 } else { 3 * max(operators.size - 2, 0) }
}

// How much solving one of these would feel like solving the other again.
fn likeness(a: Puzzle, b: Puzzle) -> Int {
  var score = 0
  if a.par() == b.par() { score += 3 }
  if a.hint() == b.hint() { score += 2 }
  if a.operators() == b.operators() { score += 5 }
  if a.solution.first_items(4) == b.solution.first_items(4) { score += 5 }
  if (a.target - b.target).abs() * 8 < max(a.target, b.target) { score += 3 }
  score
}
