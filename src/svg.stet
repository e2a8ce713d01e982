// The few shapes that the pages are drawn with. On A4, a unit is a quarter of a millimeter.
import markup

pub const ink = "#22303c"
pub const faint = "#66727d"
pub const white = "#ffffff"
pub const screen_green = "#dcebcf"

const page_width = 840
pub const page_height = 1188

// A page is drawn the same way for either paper, and scaled to its height. Letter is shorter and
// wider than A4, so there the page comes out at 94%, with some units to spare on each side.
pub table Paper | width: Str | height: Str | spare_units: Int {
  a4            | "210mm"    | "297mm"     | 0
  letter        | "215.9mm"  | "279.4mm"   | 39
}

pub data Area { x: Int, y: Int, width: Int, height: Int }

pub fn Area.center_x(self) -> Int { @x + @width / 2 }
pub fn Area.center_y(self) -> Int { @y + @height / 2 }

pub type Anchor = start | middle | end

pub fn box(area: Area, fill: Str, stroke: Str = "none", radius: Int = 6) -> Html {
  """
    <rect x="{area.x}" y="{area.y}" width="{area.width}" height="{area.height}" rx="{radius}" fill="{fill}" stroke="{stroke}"/>

    """
}

pub fn text(
  x: Int,
  y: Int,
  words: Str,
  size: Int,
  color: Str = ink,
  anchor: Anchor = :start,
  bold: Bool = false,
) -> Html {
  weight = if bold { 700 } else { 400 }
  """
    <text x="{x}" y="{y}" font-size="{size}" font-weight="{weight}" text-anchor="{anchor.name}" fill="{color}">{words}</text>

    """
}

pub fn label(area: Area, words: Str, size: Int, color: Str = ink) -> Html {
  baseline = area.center_y() + size * 36 / 100
  text(area.center_x(), baseline, words, size, color, anchor: :middle, bold: true)
}

pub fn stroke(path: Str, color: Str, width: Int = 1) -> Html {
  """
    <path d="{path}" fill="none" stroke="{color}" stroke-width="{width}" stroke-linecap="round" stroke-linejoin="round"/>

    """
}

// Moves the shapes' origin to (x, y), and turns them about it.
pub fn place(x: Int, y: Int, shapes: [Html], degrees: Int = 0) -> Html {
  "<g transform=\"translate({x} {y}) rotate({degrees})\">\n{shapes}</g>\n"
}

// Names a group of shapes for screen readers.
pub fn titled(title: Str, shapes: [Html]) -> Html { "<g><title>{title}</title>\n{shapes}</g>\n" }

// The whole sheet of paper, in the page's units.
pub fn Paper.area(self) -> Area {
  Area { x: -@spare_units, y: 0, width: page_width + 2 * @spare_units, height: page_height }
}

pub fn document(title: Str, paper: Paper, shapes: [Html]) -> Text {
  area = paper.area()
  page: Html = """
    <svg xmlns="http://www.w3.org/2000/svg" width="{paper.width}" height="{paper.height}" viewBox="{area.x} {area.y} {area.width} {area.height}" font-family="Helvetica, Arial, sans-serif">
    <title>{title}</title>
    {box(area, white, radius: 0)}{shapes}</svg>

    """
  page.xml()
}
