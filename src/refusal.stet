// Why a sheet can't be made, and the words for each reason. src/worksheet.stet fails with each case
// in just one place, and main prints it as it is.
import ./calculator { Calculator }
import ./puzzles { Obstacle }

// The first two are about one calculator, and the others about all that a seed can choose.
pub type Refusal =
  | keys_cannot_set(keys: Calculator, target: Int, obstacle: Obstacle)
  | keys_have_too_few(keys: Calculator, found: Size, wanted: Int)
  | none_can_set(target: Int, max_par: Int)
  | none_has_enough(most_found: Size, wanted: Int)

pub Refusal is Shown {
  fn text(self) -> LogLine {
    match self {
      :keys_cannot_set(keys, target, _) if has_lone_operator(keys) =>
        "can't set {target}: {lone_operator_advice()}"
      :keys_cannot_set(_, target, obstacle) => "can't set {target}: {describe(obstacle)}"
      :keys_have_too_few(keys, _, _) if has_lone_operator(keys) => lone_operator_advice()
      :keys_have_too_few(_, found, wanted) | :none_has_enough(found, wanted) => "found only {found} of the {wanted} targets. Try other --keys, a lower --count or a higher --max-par"
      :none_can_set(target, max_par) => "can't set {target}: it isn't a puzzle within par {max_par} on any calculator that a seed can choose. Try --keys or a higher --max-par"
    }
  }
}

fn describe(obstacle: Obstacle) -> LogLine {
  match obstacle {
    :typable => "it can simply be typed. Try other --keys"
    :out_of_reach => "these keys can't reach it. Try other --keys"
    :no_idea => "it takes no idea, since it needn't overshoot or divide, and doesn't beat a route of + and − by several presses. Try other --keys"
    :par_too_high(par) => "its par is {par}. Try other --keys or a higher --max-par"
  }
}

// With only + or only ×, no shortest route overshoots, divides or beats the obvious method. No
// other target, count or par would help, so that's the reason to give.
fn has_lone_operator(keys: Calculator) -> Bool { keys.operators is [:add] | [:multiply] }

fn lone_operator_advice() -> LogLine {
  "+ or × alone makes no puzzles. Try --keys with another operator too"
}
