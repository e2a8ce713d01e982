// Reads a drawn page back, so that tests can see what a pupil would: what's written, and where.
import ./svg { Area }

// A box, or a piece of text. Text has no size, and is at the point that it's anchored to.
pub data Mark { area: Area, words: Text?, fill: Text }

data Origin { x: Int, y: Int }

fn attribute(tag: Str, name: Str) -> Str? { (try tag.cut_text(" {name}=\"").1).cut('"').0 }

fn numbers_in(text: Str) -> List<Int> {
  text.replace("(", " ").replace(")", " ").words().filter_map(word => word.to_int())
}

fn measure(tag: Str, name: Str) -> Int { attribute(tag, name)?.to_int() else 0 }

// Every box and piece of text, in the order that they're drawn. A group's turn is ignored, since
// only broken keys are turned.
pub fn marks_on(drawn: Str) -> List<Mark> {
  var marks = List<Mark>()
  var origins: List<Origin> = [Origin { x: 0, y: 0 }]
  for piece in drawn.split('<') {
    (tag, content) = piece.cut('>')
    origin = origins.last() else panic("a group was closed twice")
    match tag.cut(' ').0 {
      "g" => {
        [x, y, _turn] = numbers_in(attribute(tag, "transform") else "0 0 0") else panic("bad group")
        origins.push(Origin { x: origin.x + x, y: origin.y + y })
      }
      "/g" => _ = origins.pop()
      "rect" | "text" => marks.push(Mark {
        area: Area {
          x: origin.x + measure(tag, "x"),
          y: origin.y + measure(tag, "y"),
          width: measure(tag, "width"),
          height: measure(tag, "height"),
        },
        words: if tag.starts_with("text") { content?.replace("&#39;", "'") } else { none },
        fill: attribute(tag, "fill") else "",
      })
      else => {}
    }
  }

  marks
}

// Every piece of text, in the order that they're drawn.
pub fn words_on(drawn: Str) -> List<Text> { marks_on(drawn).filter_map(mark => mark.words) }

pub fn is_inside(inner: Area, outer: Area) -> Bool {
  outer.x <= inner.x
    and inner.x + inner.width <= outer.x + outer.width
    and outer.y <= inner.y
    and inner.y + inner.height <= outer.y + outer.height
}

// The words that are written in an area, in the order that they're drawn.
pub fn words_in(marks: [Mark], area: Area) -> List<Text> {
  marks.filter_map(mark => if is_inside(mark.area, area) { mark.words } else { none })
}

pub fn boxes_in(marks: [Mark], area: Area) -> List<Area> {
  marks.filter(mark => mark.words is none and is_inside(mark.area, area)).map(mark => mark.area)
}

pub fn overlap(a: Area, b: Area) -> Bool {
  a.x < b.x + b.width and b.x < a.x + a.width and a.y < b.y + b.height and b.y < a.y + a.height
}
