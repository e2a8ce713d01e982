// A slow reader of answers, written from the rules in NOTES.md and README.md. It shares no logic
// with answers.stet, and doesn't use the csv library.
import unicode
import ./answers { Problem }

fn without_line_end(text: Str) -> Str? {
  text.strip_prefix("\r\n") else text.strip_prefix("\r") else text.strip_prefix("\n")
}

// Returns the cell that the text starts with, and the text after it. It's none if a quote is wrong.
fn first_cell(text: Str) -> (Text, Str)? {
  opened = text.trim_start_chars(ascii_set(" \t")).strip_prefix("\"") else {
    end = text.find_in(ascii_set(",\r\n")) else text.size
    return if text[..end].has('"') { none } else { (copy text[..end], text[end..]) }
  }

  var cell = "", rest = opened
  loop {
    if rest.strip_prefix("\"\"") is some(after) {
      (cell, rest) = (cell + "\"", after)
    } else if rest.strip_prefix("\"") is some(after) {
      return (cell, after.trim_start_chars(ascii_set(" \t")))
    } else if without_line_end(rest) is some(after) {
      (cell, rest) = (cell + "\n", after)
    } else {
      letter = try rest.char_list().first()
      (cell, rest) = (cell + "{letter}", rest[letter.utf8_size()..])
    }
  }
}

// The pupils of a sheet with two targets, as class_in in answers.tests should give them.
pub fn slow_class_in(file: Str) -> List<Text> {
  var rest = file.trim_prefix("\u{feff}"), line = 1, pupils = List<Text>()
  while not rest.is_empty() {
    var cells = List<Text>()
    loop {
      (cell, after) = first_cell(rest) else fail Problem.bad_quoting(line)
      if cell.contains("\n") and cell.contains(",") { fail Problem.bad_quoting(line) }
      cells.push(cell)
      rest = after
      rest = rest.strip_prefix(",") else break
    }

    if not rest.is_empty() {
      rest = without_line_end(rest) else fail Problem.bad_quoting(line)
    }

    trimmed = cells.map(cell => unicode.trim(cell)) + ["", ""]
    if trimmed.any(cell => cell.contains(";") or cell.contains("\t")) {
      fail Problem.wrong_separator(line)
    }

    if trimmed.any(cell => cell != "") {
      if trimmed[0].is_blank() { fail Problem.no_name(line) }
      if trimmed[3..].any(cell => cell != "") { fail Problem.extra_answer(line) }
      presses = "{trimmed[1]}|{trimmed[2]}".char_list().filter(letter => not letter.is_space())
      pupils.push("{trimmed[0]}|{presses.map(letter => "{letter}").join("")}")
    }

    line += 1 + cells.sum(cell => cell.count("\n"))
  }

  if pupils.is_empty() { fail Problem.no_pupils }
  pupils
}
