import ./calculator { Digit, Operator }
import ./page_reader { is_inside, marks_on, overlap }

test "each key is drawn once, and looks usable just when it works" (
  digits: [Digit; 3],
  operators: [Operator; 3],
  seed: Int,
) {
  drawn = Html.join(picture(Calculator { digits, operators, largest: 999 }, seed)).into_text()
  groups = drawn.split_text("<title>").list()
  for letter in "0123456789+−×÷=".chars {
    name = "{letter}"
    works = name == "="
      or digits.any(digit => "{digit}" == name)
      or operators.any(op => op.symbol == name)
    [group] = groups.filter(found => found.starts_with("{name} ")) else panic("not drawn once")
    expect group.starts_with(if works { "{name} works" } else { "{name} is broken" })
    expect group.contains("fill=\"{svg.ink}\">{name}</text>") == works
  }
}

// Each of the color's red, green and blue is over half of the way to white.
fn is_pale(color: Str) -> Bool {
  [1, 3, 5].all(at => color[at..at + 2].parse_digits(16) is some(level) and level >= 0x80)
}

test "each key has its own place on the casing, and is pale just when it works" (
  digits: [Digit; 3],
  operators: [Operator; 3],
  seed: Int,
) {
  drawn = Html.join(picture(Calculator { digits, operators, largest: 999 }, seed)).into_text()
  groups = drawn.split_text("<title>").list()
  [body, screen, ..] = marks_on(groups[0]) else panic("no casing")
  var taken: List<Area> = [screen.area]
  for group in groups[1..] {
    boxes = marks_on("<g>{group}").filter(mark => mark.words is none)
    place = boxes[0].area
    expect is_inside(place, body.area) and not taken.any(other => overlap(place, other))
    expect boxes.all(box => is_pale(box.fill) == group.contains(" works</title>"))
    taken.push(place)
  }
}
