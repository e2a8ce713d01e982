// Decides which targets are worth setting, and why.
import ./calculator { Button, Calculator, Number, Operator }
import ./ideas { beats_obvious_method, must_divide, must_overshoot }
import ./restricted
import ./routes { Route, Routes }
import ./typing { is_typable }

// Beating the obvious method by this many presses is enough to make a puzzle.
const several_presses = 3

pub type Trick =
  | divide                          // No route without ÷ is as short.
  | overshoot(peak: Number)         // No route that stays at or below the target is as short.
  | shortcut(obvious_presses: Int)  // The fewest presses with only + and − are several more.

pub table Hint | words: Str {
  divide       | "Division helps."
  overshoot    | "Go past it, then come back."
  multiply     | "Multiplying saves presses."
}

// These presses show the target. No others do so sooner, or as soon and with a lower peak.
spec fn is_best(calculator: Calculator, solution: [Button], target: Int) -> Bool {
  calculator.shows(solution, target) and every presses: List<Button> {
    if calculator.shows(presses, target) {
      presses.size > solution.size
        or (presses.size == solution.size and calculator.peak(presses) >= calculator.peak(solution))
    }
  }
}

// What the answer key says of this trick is so.
spec fn Trick.is_true(self, calculator: Calculator, target: Int, solution: [Button]) -> Bool {
  match self {
    :divide => must_divide(calculator, target, solution.size)
    :overshoot(peak) =>
      must_overshoot(calculator, target, solution.size) and peak == calculator.peak(solution)
    :shortcut(obvious_presses) => beats_obvious_method(calculator, target, solution.size)
      and ideas.obvious_method_takes(calculator, target, obvious_presses)
  }
}

// `tricks` begins with the one that makes the best hint.
pub type Puzzle {
  pub readonly calculator: Calculator,
  pub readonly target: Number,
  pub readonly solution: List<Button>,
  pub readonly tricks: List<Trick>,
}
  claim is_best(@calculator, @solution, @target)
  claim not is_typable(@calculator, @target) and @target > 0
  claim ideas.takes_an_idea(@calculator, @target, @solution.size)
  claim @tricks.size > 0
  claim every trick in @tricks { trick.is_true(@calculator, @target, @solution) }
  claim if must_divide(@calculator, @target, @solution.size) { @tricks.first() == :divide }

pub fn Puzzle.par(self) -> Size {
  claim any presses: List<Button> {
    presses.size == result and @calculator.shows(presses, @target)
  }

  claim every presses: List<Button> {
    if presses.size < result { not @calculator.shows(presses, @target) }
  }

  @solution.size
}

// What the display shows after each press of the solution.
pub fn Puzzle.displays(self) -> List<Number> {
  claim result.size == @solution.size
  claim every at, shown in result { @calculator.shows(@solution[..at + 1], shown) }

  @calculator.displays(@solution).map(shown => shown else panic("a solution has no errors"))
}

pub fn Puzzle.operators(self) -> List<Operator> {
  @solution.filter_map(button => if button is :operator(operator) { operator } else { none })
}

pub fn Puzzle.hint(self) -> Hint {
  // The answer key's own solution takes the hint, and the hint is of some use.
  spec par = @solution.size
  claim match result {
    :divide => @solution.has(:operator(:divide))
      and (must_divide(@calculator, @target, par)
        or beats_obvious_method(@calculator, @target, par))
    :overshoot =>
      @calculator.peak(@solution) > @target and must_overshoot(@calculator, @target, par)
    :multiply =>
      @solution.has(:operator(:multiply)) and beats_obvious_method(@calculator, @target, par)
  }

  match @tricks[0] {
    :divide => :divide
    :overshoot(_) => :overshoot
    // A route that multiplies always meets par, but the solution may be a tied one that divides.
    :shortcut(_) => if @solution.has(:operator(:multiply)) { :multiply } else { :divide }
  }
}

// A pupil who follows the solution never meets a broken key or an error.
pub proof fn solution_can_be_followed(puzzle: Puzzle) {
  claim every button in puzzle.solution { puzzle.calculator.works(button) }
  claim every count in 0..=puzzle.solution.size {
    puzzle.calculator.state_after(puzzle.solution[..count]).display() is some(shown)
      and 0 <= shown <= puzzle.calculator.largest
  }

  errors_last(puzzle.calculator, puzzle.solution)
}

proof fn errors_last(calculator: Calculator, presses: [Button]) {
  require calculator.state_after(presses) is not :error
  claim every button in presses { calculator.works(button) }
  claim every count in 0..=presses.size {
    calculator.state_after(presses[..count]).display() is some(shown)
      and shown <= calculator.largest
  }

  if presses.size > 0 { errors_last(calculator, presses[..presses.size - 1]) }
}

pub proof fn target_cannot_be_typed(puzzle: Puzzle, presses: [Button]) {
  require every button in presses { button is :digit(_) }
  claim not puzzle.calculator.shows(presses, puzzle.target)
}

// A pupil who takes the hint can meet par, so a hint never points to a broken key.
pub proof fn hint_can_be_followed(puzzle: Puzzle) {
  spec calculator = puzzle.calculator
  claim any presses: List<Button> {
    presses.size == puzzle.par()
      and calculator.shows(presses, puzzle.target)
      and match puzzle.hint() {
        :divide => presses.has(:operator(:divide))
        :overshoot => calculator.peak(presses) > puzzle.target
        :multiply => presses.has(:operator(:multiply)) and not presses.has(:operator(:divide))
      }
  }
}

// What keeps a number off a sheet.
pub type Obstacle = typable | out_of_reach | no_idea | par_too_high(par: Size)

// This obstacle really is in the target's way.
pub spec fn Obstacle.is_true(self, calculator: Calculator, target: Int, max_par: Int) -> Bool {
  match self {
    :typable => ideas.can_be_typed(calculator, target)
    :out_of_reach => every presses: List<Button> { not calculator.shows(presses, target) }
    :no_idea => any par: Size {
      ideas.is_par(calculator, target, par) and not ideas.takes_an_idea(calculator, target, par)
    }
    :par_too_high(par) => par > max_par
      and ideas.is_par(calculator, target, par)
      and ideas.is_puzzle(calculator, target, par)
  }
}

// One calculator's shortest routes: with all of its keys, without ÷, and with only + and −.
pub type Searches {
  pub readonly calculator: Calculator,
  shortest: Routes,
  undivided: restricted.Search,
  obvious: restricted.Search,
}
  claim @shortest.calculator == @calculator
  claim @undivided.calculator == @calculator and @undivided.allowed == [:add, :subtract, :multiply]
  claim @obvious.calculator == @calculator and @obvious.allowed == [:add, :subtract]

pub fn Searches.new(calculator: Calculator) -> Searches {
  claim result.calculator == calculator

  Searches {
    calculator,
    shortest: routes.explore(calculator),
    undivided: restricted.explore(calculator, [:add, :subtract, :multiply]),
    obvious: restricted.explore(calculator, [:add, :subtract]),
  }
}

fn Searches.tricks(self, target: Number, route: Route) -> List<Trick> {
  proved require 0 < target <= @calculator.largest and not is_typable(@calculator, target)
  proved require is_best(@calculator, route.presses, target)
  proved require route.peak == @calculator.peak(route.presses)
  claim every trick in result { trick.is_true(@calculator, target, route.presses) }
  claim if must_divide(@calculator, target, route.presses.size) { result.first() == :divide }
  claim (result.size > 0) == ideas.takes_an_idea(@calculator, target, route.presses.size)

  par = route.presses.size
  var tricks = List<Trick>()
  if @undivided.fewest_presses(target) != par { tricks.push(:divide) }
  if route.peak > target { tricks.push(:overshoot(route.peak)) }
  if @obvious.fewest_presses(target) is some(slow) and slow >= par + several_presses {
    tricks.push(:shortcut(slow))
  }

  tricks
}

// Fails with the first thing that keeps this target from being a puzzle, whatever par is allowed.
fn Searches.puzzle(self, target: Number) -> Puzzle {
  proved require 0 < target <= @calculator.largest
  claim if succeeds { result.calculator == @calculator and result.target == target }
  claim every max_par: Int {
    ideas.is_puzzle(@calculator, target, max_par) == (succeeds and result.solution.size <= max_par)
  }

  claim if fails Obstacle(obstacle) {
    every max_par: Int { obstacle.is_true(@calculator, target, max_par) }
  }

  proof typing.typable_means_typed(@calculator, target)
  if typing.can_type(@calculator, target) { fail Obstacle.typable }
  route = @shortest.solve(target) else fail Obstacle.out_of_reach
  tricks = @tricks(target, route)
  if tricks.is_empty() { fail Obstacle.no_idea }
  Puzzle { calculator: @calculator, target, solution: route.presses, tricks }
}

// The par is blamed last, since allowing more presses only helps if nothing else is in the way.
pub fn Searches.obstacle(self, target: Int, max_par: Int) -> Obstacle? {
  claim (result is none)
    == (0 < target <= @calculator.largest and ideas.is_puzzle(@calculator, target, max_par))
  claim if result is some(found) { found.is_true(@calculator, target, max_par) }

  // 0 is on the display from the start, so it's typed with no presses at all.
  prove ideas.uses_only_digits([]) and @calculator.shows([], 0)
  if target == 0 { return :typable }
  if target < 0 or target > @calculator.largest { return :out_of_reach }
  puzzle = @puzzle(target) catch found { return found }
  if puzzle.par() > max_par { :par_too_high(puzzle.par()) } else { none }
}

// Returns every puzzle that this calculator has, in order of target.
pub fn Searches.find_all(self) -> List<Puzzle> {
  claim every puzzle in result {
    puzzle.calculator == @calculator and puzzle.target <= @calculator.largest
  }

  claim result.all_distinct(puzzle => puzzle.target)
  claim every max_par: Int {
    result.count(puzzle => puzzle.solution.size <= max_par)
      == ideas.puzzle_count(@calculator, max_par)
  }

  claim every target in 1..=@calculator.largest {
    every max_par: Int {
      ideas.is_puzzle(@calculator, target, max_par)
        == any puzzle in result { puzzle.target == target and puzzle.solution.size <= max_par }
    }
  }

  var puzzles = List<Puzzle>()
  for target in 1..@calculator.largest + 1 {
    invariant every puzzle in puzzles { puzzle.target < target }

    // No target so far has been missed, and none has been let in wrongly.
    invariant every max_par: Int {
      puzzles.count(puzzle => puzzle.solution.size <= max_par)
        == range_list(1, target).count(done => ideas.is_puzzle(@calculator, done, max_par))
    }

    invariant every done in 1..target {
      every max_par: Int {
        ideas.is_puzzle(@calculator, done, max_par)
          == any puzzle in puzzles { puzzle.target == done and puzzle.solution.size <= max_par }
      }
    }

    puzzle = @puzzle(target) catch _ { continue }
    puzzles.push(puzzle)
  }

  puzzles
}
