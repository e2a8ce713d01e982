// A slow search that tries one press at a time, on a calculator of its own. It shares no logic with
// the program.
import ./calculator { Calculator, Operator }

data Machine { total: Int, pending: Operator?, entry: Int? }

// The fewest presses that show a number, and the lowest peak of any route that short.
pub data Best { press_count: Int, peak: Int }

fn answer(machine: Machine) -> Int? {
  entry = try machine.entry
  match machine.pending else return entry {
    :add => machine.total + entry
    :subtract => machine.total - entry
    :multiply => machine.total * entry
    :divide => if entry > 0 and machine.total % entry == 0 { machine.total / entry } else { none }
  }
}

// = is left out, since any operator displays the same answer in its place.
fn after_one_press(keys: Calculator, machine: Machine) -> List<Machine> {
  var next =
    keys.digits.map(digit => Machine { ..machine, entry: (machine.entry else 0) * 10 + digit })
  if answer(machine) is some(total) {
    for pending in keys.operators { next.push(Machine { total, pending, entry: none }) }
  }

  next
}

pub fn explore(keys: Calculator) -> Map<Int, Best> {
  var reached = Map<Int, Best>()
  var seen = Set<Machine>()
  var peaks = Map<Machine, Int>()
  var press_count = 0
  peaks[Machine { total: 0, pending: none, entry: none }] = 0
  while not peaks.is_empty() {
    press_count += 1
    seen.extend(peaks.keys())
    var next_peaks = Map<Machine, Int>()
    for machine, earlier_peak in peaks {
      for next in after_one_press(keys, machine) {
        shown = next.entry else next.total
        if shown < 0 or shown > keys.largest or seen.has(next) { continue }
        peak = max(earlier_peak, shown)
        next_peaks[next] = min(peak, next_peaks.get(next) else peak)
        edit best = reached.get_or_insert(shown, Best { press_count, peak })
        if best.press_count == press_count { best.peak = min(best.peak, peak) }
      }
    }

    peaks = next_peaks
  }

  reached
}
