import ./calculator { Digit, Operator }

test "each key is drawn once, and looks usable just when it works" (
  digits: [Digit; 3],
  operators: [Operator; 3],
  seed: Int,
) {
  drawn = Html.join(picture(Calculator { digits, operators, largest: 999 }, seed)).into_text()
  groups = drawn.split_text("<title>").list()
  for letter in "0123456789+−×÷=".chars {
    name = "{letter}"
    works = name == "="
      or digits.any(digit => "{digit}" == name)
      or operators.any(op => op.symbol == name)
    [group] = groups.filter(found => found.starts_with("{name} ")) else panic("not drawn once")
    expect group.starts_with(if works { "{name} works" } else { "{name} is broken" })
    expect group.contains("fill=\"{svg.ink}\">{name}</text>") == works
  }
}
