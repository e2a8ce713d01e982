// Makes a sheet that meets a request, on given keys or on the first calculator that can.
import ./breaking { calculators_to_try, can_be_chosen }
import ./calculator { Calculator, Number }
import ./ideas { puzzle_count }
import ./puzzles { Puzzle, Searches }
import ./refusal { Refusal }
import ./streams { Stream }
import ./svg { Paper }
import ./variety

pub data Request {
  seed: Int,
  count: Int,
  max_par: Int,
  target: Int? = none,  // The teacher's own choice, which is one of the `count`.
  has_hints: Bool = true,
  paper: Paper = :a4,
} where target is none or count >= 1

pub type Worksheet {
  pub readonly request: Request,
  pub readonly calculator: Calculator,
  pub readonly puzzles: List<Puzzle>,
}
  claim @puzzles.size == @request.count
  claim every puzzle in @puzzles {
    puzzle.calculator == @calculator and puzzle.solution.size <= @request.max_par
  }
  claim @puzzles.all_distinct(puzzle => puzzle.target)
  claim if @request.target is some(target) {
    any puzzle in @puzzles { puzzle.target == target }
  }
  claim every at in 1..@puzzles.size {
    @puzzles[at - 1].solution.size <= @puzzles[at].solution.size
  }

// The teacher's target, if there is one, is a puzzle on this calculator.
spec fn can_set(calculator: Calculator, request: Request) -> Bool {
  if request.target is some(target) {
    0 < target <= calculator.largest and ideas.is_puzzle(calculator, target, request.max_par)
  }
}

// A calculator's puzzles are of no use unless the teacher's target is among them.
spec fn usable_count(calculator: Calculator, request: Request) -> Int {
  if can_set(calculator, request) { puzzle_count(calculator, request.max_par) } else { 0 }
}

pub fn for_calculator(calculator: Calculator, request: Request) -> Worksheet {
  claim if succeeds {
    result.request == request and result.calculator == calculator
  }

  claim fails == (usable_count(calculator, request) < request.count)
  claim (fails :keys_cannot_set(_, _, _)) == not can_set(calculator, request)
  claim (fails :keys_have_too_few(_, _, _)) == (fails and can_set(calculator, request))
  claim if fails :keys_cannot_set(keys, target, obstacle) {
    keys == calculator
      and request.target == target
      and obstacle.is_true(calculator, target, request.max_par)
  }

  claim if fails :keys_have_too_few(keys, found, wanted) {
    keys == calculator
      and found == puzzle_count(calculator, request.max_par)
      and (request.target is none or found > 0)
      and wanted == request.count
  }

  searches = Searches(calculator)
  if request.target is some(target)
      and searches.obstacle(target, request.max_par) is some(obstacle) {
    fail Refusal.keys_cannot_set(calculator, target, obstacle)
  }

  found = searches.find_all()
  var pool = found.filter(puzzle => puzzle.par() <= request.max_par)
  prove pool.size == found.count(puzzle => puzzle.solution.size <= request.max_par)
  prove pool.size == puzzle_count(calculator, request.max_par)
  if pool.size < request.count {
    fail Refusal.keys_have_too_few(calculator, pool.size, request.count)
  }

  var rng = Stream.targets.start(request.seed)
  rng.shuffle(edit pool)
  first = pool.find_where(puzzle => request.target == puzzle.target)
  chosen = variety.choose_varied(pool, request.count, first)
    .sorted_by(puzzle => (puzzle.par(), puzzle.target))
  Worksheet { request, calculator, puzzles: chosen }
}

pub fn for_random_calculator(largest: Number, request: Request) -> Worksheet {
  spec tried = calculators_to_try(largest, request.seed)
  claim if succeeds {
    result.request == request
      and result.calculator.largest == largest
      and result.calculator.is_mostly_broken()
  }

  // It's the first one that the sheet can be made on.
  claim if succeeds {
    any at, calculator in tried {
      calculator == result.calculator
        and usable_count(calculator, request) >= request.count
        and every earlier in tried[..at] { usable_count(earlier, request) < request.count }
    }
  }

  claim fails == every calculator in tried { usable_count(calculator, request) < request.count }
  claim (fails :none_can_set(_, _))
    == every calculator in tried { not can_set(calculator, request) }
  claim if fails {
    (fails :none_can_set(_, _)) or (fails :none_has_enough(_, _))
  }

  claim if fails :none_has_enough(most, _) {
    (any calculator in tried { usable_count(calculator, request) == most })
      and every calculator in tried { usable_count(calculator, request) <= most }
  }

  // A refusal is never down to an unlucky seed.
  claim if fails :none_has_enough(most, wanted) {
    most < wanted and wanted == request.count and every calculator: Calculator {
      if can_be_chosen(calculator, largest) { usable_count(calculator, request) <= most }
    }
  }

  claim if fails :none_can_set(target, max_par) {
    request.target == target and max_par == request.max_par and every calculator: Calculator {
      if can_be_chosen(calculator, largest) { not can_set(calculator, request) }
    }
  }

  var can_any_set = false, most_found: Size = 0
  for at, calculator in calculators_to_try(largest, request.seed) {
    invariant can_any_set == any earlier in tried[..at] { can_set(earlier, request) }

    // Those so far all had too few, and `most_found` is the best of them.
    invariant every earlier in tried[..at] {
      usable_count(earlier, request) <= most_found
        and usable_count(earlier, request) < request.count
    }

    invariant if at == 0 {
      most_found == 0
    } else {
      any earlier in tried[..at] { usable_count(earlier, request) == most_found }
    }

    return for_calculator(calculator, request) catch refusal {
      if refusal is :keys_have_too_few(_, found, _) {
        can_any_set = true
        most_found = max(most_found, found)
      }

      continue
    }
  }

  if request.target is some(target) and not can_any_set {
    fail Refusal.none_can_set(target, request.max_par)
  }

  fail Refusal.none_has_enough(most_found, request.count)
}

// Choosing a target only changes a seed's calculator if the number can't be set on that one.
pub proof fn calculator_is_kept(largest: Number, request: Request) {
  spec usual = Request { ..request, target: none }
  claim if calculators_to_try(largest, request.seed) returns _
      and for_random_calculator(largest, usual) returns sheet
      and can_set(sheet.calculator, request)
      and for_random_calculator(largest, request) returns chosen {
    chosen.calculator == sheet.calculator
  }
}
