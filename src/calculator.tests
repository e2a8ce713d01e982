import ./helpers { buttons, with_keys }

fn shown(presses: Str, keys: Str = "0123456789+-x/") -> Text {
  displays = with_keys(keys).displays(buttons(presses))
  displays.map(display => if display is some(number) { "{number}" } else { "E" }).join(" ")
}

test "it works from left to right" {
  expect shown("2+3x4=") == "2 2 3 5 4 20"
  expect shown("84/7-12=") == "8 84 84 7 12 1 12 0"
}

test "after =, an operator carries on and a digit starts again" {
  expect shown("2+3=x4=") == "2 2 3 5 5 4 20"
  expect shown("2+3=4+1=") == "2 2 3 5 4 4 1 5"
}

test "a fraction or a negative number is an error, even if the end would be whole" {
  expect shown("7/2x2=") == "7 7 2 E E E"
  expect shown("2-3+4=") == "2 2 3 E E E"
  expect shown("0/0=") == "0 0 0 E"
}

test "the display holds its largest number and no more" {
  expect shown("998+1=") == "9 99 998 998 1 999"
  expect shown("999+1=") == "9 99 999 999 1 E"
  expect shown("1000") == "1 10 100 E"
}

test "a broken key is an error" {
  expect shown("3+4=", keys: "37+") == "3 3 E E"
  expect shown("3x7=", keys: "37+") == "3 E E E"
}

test "there are no shortcuts for squaring or repeating" {
  expect shown("5x=") == "5 5 E"
  expect shown("5+5==") == "5 5 5 10 E"
  expect shown("5++") == "5 5 E"
}
