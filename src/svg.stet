// The few shapes that the pages are drawn with. A unit is a quarter of a millimeter.
import markup

pub const ink = "#22303c"
pub const faint = "#66727d"
pub const white = "#ffffff"
pub const screen_green = "#dcebcf"

const page_width = 840
pub const page_height = 1188

pub data Area { x: Int, y: Int, width: Int, height: Int }

pub fn Area.center_x(self) -> Int { @x + @width / 2 }
pub fn Area.center_y(self) -> Int { @y + @height / 2 }

pub type Anchor = start | middle | end

pub fn box(area: Area, fill: Str, stroke: Str = "none", radius: Int = 6) -> Html {
  """
    <rect x="{area.x}" y="{area.y}" width="{area.width}" height="{area.height}" rx="{radius}" fill="{fill}" stroke="{stroke}"/>

    """
}

pub fn text(
  x: Int,
  y: Int,
  words: Str,
  size: Int,
  color: Str = ink,
  anchor: Anchor = :start,
  bold: Bool = false,
) -> Html {
  weight = if bold { 700 } else { 400 }
  """
    <text x="{x}" y="{y}" font-size="{size}" font-weight="{weight}" text-anchor="{anchor.name}" fill="{color}">{words}</text>

    """
}

pub fn label(area: Area, words: Str, size: Int, color: Str = ink) -> Html {
  baseline = area.center_y() + size * 36 / 100
  text(area.center_x(), baseline, words, size, color, anchor: :middle, bold: true)
}

pub fn stroke(path: Str, color: Str, width: Int = 1) -> Html {
  """
    <path d="{path}" fill="none" stroke="{color}" stroke-width="{width}" stroke-linecap="round" stroke-linejoin="round"/>

    """
}

// Moves the shapes' origin to (x, y), and turns them about it.
pub fn place(x: Int, y: Int, shapes: [Html], degrees: Int = 0) -> Html {
  "<g transform=\"translate({x} {y}) rotate({degrees})\">\n{shapes}</g>\n"
}

// Names a group of shapes for screen readers.
pub fn titled(title: Str, shapes: [Html]) -> Html { "<g><title>{title}</title>\n{shapes}</g>\n" }

pub fn document(title: Str, shapes: [Html]) -> Text {
  paper = box(Area { x: 0, y: 0, width: page_width, height: page_height }, white, radius: 0)
  page: Html = """
    <svg xmlns="http://www.w3.org/2000/svg" width="{page_width / 4}mm" height="{page_height / 4}mm" viewBox="0 0 {page_width} {page_height}" font-family="Helvetica, Arial, sans-serif">
    <title>{title}</title>
    {paper}{shapes}</svg>

    """
  page.xml()
}
