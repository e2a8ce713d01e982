// The picture of the damaged calculator. Working keys are pale and broken ones are dark, so that
// they can be told apart on a photocopy.
import markup
import random
import ./calculator { Button, Calculator }
import ./streams { Stream }
import ./svg { Area }

const casing = "#4c6a7d"
const shadow = "#1d2a33"
const dead_key = "#5b6f7c"
const dead_label = "#8d9ea9"

const layout: List<List<Button>> = [
  [:digit(7), :digit(8), :digit(9), :operator(:divide)],
  [:digit(4), :digit(5), :digit(6), :operator(:multiply)],
  [:digit(1), :digit(2), :digit(3), :operator(:subtract)],
  [:digit(0), :equals, :operator(:add)],
]

const key_width = 44
const key_height = 40
const gap = 10

type Damage = missing | cracked | taped

pub fn working_key(area: Area, button: Button) -> Html {
  fill = match button {
    :digit(_) => svg.white
    :operator(_) => "#ffd98a"
    :equals => "#b9e4f2"
  }

  Html.join([svg.box(area, fill, svg.ink), svg.label(area, button.label(), area.height * 2 / 3)])
}

// The working keys side by side, with the same size and gap as in the picture.
pub fn working_row(calculator: Calculator, top: Int) -> List<Html> {
  buttons = calculator.working_keys()
  List.filled_by(buttons.size, at => {
    area = Area { x: at * (key_width + gap), y: top, width: key_width, height: key_height }
    working_key(area, buttons[at])
  })
}

// This is drawn around the origin.
fn broken_key(button: Button, damage: Damage, tilt: Int) -> List<Html> {
  area = Area { x: -key_width / 2, y: -key_height / 2, width: key_width, height: key_height }
  socket = svg.box(area, shadow)
  cap = Html.join([
    svg.box(area, dead_key, shadow),
    svg.label(area, button.label(), 24, dead_label),
  ])
  match damage {
    :missing => {
      spring = svg.stroke("M-8 12 L8 9 L-8 5 L8 1 L-8 -3 L8 -7 L-5 -11 L3 -15", dead_label, 2)
      [socket, svg.place(0, 0, [spring], tilt * 2)]
    }
    :cracked => {
      crack = svg.stroke(
        "M8 -20 L0 -8 L7 -1 L-4 8 L-1 20 M7 -1 L15 3 L22 1 M0 -8 L-11 -7 L-22 -12",
        shadow,
        2,
      )
      [socket, svg.place(0, 0, [cap, crack], tilt)]
    }
    :taped => {
      tape = svg.box(Area { x: -25, y: -5, width: 50, height: 10 }, "#a38f72", shadow, radius: 2)
      [cap, svg.place(0, 0, [tape], tilt / 2 + 40), svg.place(0, 0, [tape], tilt / 2 - 40)]
    }
  }
}

// The picture is 246 wide and 316 tall. The seed decides how each broken key is damaged.
pub fn picture(calculator: Calculator, seed: Int) -> List<Html> {
  var shapes: List<Html> = [
    svg.box(Area { x: 0, y: 0, width: 246, height: 316 }, casing, shadow, radius: 20),
    svg.box(Area { x: 20, y: 22, width: 206, height: 56 }, svg.screen_green, shadow),
    svg.text(212, 64, "0", 40, anchor: :end, bold: true),
    svg.stroke(
      "M20 58 L38 47 L44 35 L62 22 M38 47 L55 53 L63 68 M44 35 L33 22 M55 53 L74 48",
      "#8fa287",
    ),
    svg.text(226, 96, "0 to {calculator.largest}", 11, svg.white, anchor: :end),
  ]

  var rng = Stream.damage.start(seed)
  for row, buttons in layout {
    var x = 20
    for button in buttons {
      width = if button is :equals { 2 * key_width + gap } else { key_width }
      area = Area { x, y: 106 + row * (key_height + gap), width, height: key_height }
      shapes.push(key(calculator, button, area, edit rng))
      x += width + gap
    }
  }

  shapes
}

fn key(calculator: Calculator, button: Button, area: Area, edit rng: random.Rng) -> Html {
  if calculator.works(button) {
    return svg.titled("{button.label()} works", [working_key(area, button)])
  }

  damage = Damage.all[rng.below(Damage.all.size)]
  tilt = rng.between(5, 12) * if rng.chance(0.5) { 1 } else { -1 }
  wreck = svg.place(area.center_x(), area.center_y(), broken_key(button, damage, tilt))
  svg.titled("{button.label()} is broken", [wreck])
}
