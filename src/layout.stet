// Decides where each target's row goes: on which page, and how far down it.
import ./svg { Area, Paper }

// Each press gets a cell, and a long solution wraps onto more lines.
pub const cells_left = 254
const cells_per_line = 10
pub const cell_width = 49
pub const cell_height = 50
const cell_gap = 5
const line_height = 60
const caption_height = 25

// Rows go between a page's heading, which is taller on the first page, and its footer.
const first_page_top = 446
const later_page_top = 170
const rows_bottom = svg.page_height - 60

// The longest solution that a page has room for. No calculator has a puzzle that's longer, which
// slow/every_calculator.stet checks.
pub const most_presses = 150

// Pages are counted from 0.
pub data Place { page: Size, top: Int }

// This is measured from the top of the cell's row.
pub fn cell(at: Int) -> Area {
  Area {
    x: cells_left + at % cells_per_line * (cell_width + cell_gap),
    y: caption_height + at / cells_per_line * line_height,
    width: cell_width,
    height: cell_height,
  }
}

fn row_height(par: Size) -> Int {
  claim every press in 0..par {
    0 <= cell(press).y and cell(press).y + cell(press).height <= result
  }

  caption_height + line_height * par.ceil_div(cells_per_line)
}

// The page that the first `count` rows end on, and how far down it.
spec fn end_of(places: [Place], pars: [Size], count: Int) -> (Int, Int) {
  if count == 0 { return (0, first_page_top) }
  (places[count - 1].page, places[count - 1].top + row_height(pars[count - 1]))
}

// A box in the row that starts at `top` is at least 6 mm from each edge of the paper.
spec fn is_printable(paper: Paper, top: Int, box: Area) -> Bool {
  whole = paper.area()
  tenths_of_mm_high = match paper {
    :a4 => 2970
    :letter => 2794
  }

  margin = (60 * whole.height).ceil_div(tenths_of_mm_high)
  whole.x + margin <= box.x
    and box.x + box.width <= whole.x + whole.width - margin
    and whole.y + margin <= top + box.y
    and top + box.y + box.height <= whole.y + whole.height - margin
}

pub fn place_rows(pars: [Size]) -> List<Place> {
  require every par in pars { par <= most_presses }
  claim result.size == pars.size

  // A row follows the one before it if there's room, and otherwise starts the next page.
  claim every at, place in result {
    (page, end) = end_of(result, pars, at)
    if end + row_height(pars[at]) <= rows_bottom {
      place.page == page and place.top == end
    } else {
      place.page == page + 1 and place.top == later_page_top
    }
  }

  // No cell is cut off or in the margin, on either paper.
  claim every at, place in result {
    every press in 0..pars[at] {
      every paper: Paper { is_printable(paper, place.top, cell(press)) }
    }
  }

  // Rows keep their order, and none runs into another.
  claim every at, place in result {
    every earlier in 0..at {
      result[earlier].page < place.page
        or (result[earlier].page == place.page
          and result[earlier].top + row_height(pars[earlier]) <= place.top)
    }
  }

  claim if pars.size <= 8 and (every par in pars { par <= 10 }) {
    every place in result { place.page == 0 }
  }

  var places = List<Place>(), next = Place { page: 0, top: first_page_top }
  for par in pars {
    if next.top + row_height(par) > rows_bottom {
      next = Place { page: next.page + 1, top: later_page_top }
    }

    places.push(next)
    next.top += row_height(par)
  }

  places
}
