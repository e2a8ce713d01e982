// Reads a class's answers from CSV. Each row is a pupil's name, and then their answers in order.
import csv
import unicode

// A name has no CR and no tab. Each answer has a letter for each press.
pub data Pupil { name: Text, answers: List<List<Char>> }

// An answer that's missing from the end of the row is blank.
pub fn Pupil.answer(self, at: Size) -> [Char] {
  if at < @answers.size { @answers[at] } else { [] }
}

// A line is the one on which the row starts.
pub type Problem =
  | not_utf8
  | no_pupils
  | bad_quoting(line: Size)
  | wrong_separator(line: Size)
  | no_name(line: Size)
  | extra_answer(line: Size)

Problem is Shown {
  fn text(self) -> LogLine {
    match self {
      :not_utf8 => "it isn't UTF-8. Save it as CSV UTF-8"
      :no_pupils => "it has no pupils"
      :bad_quoting(line) => "line {line} has a quote that's out of place or isn't closed"
      :wrong_separator(line) =>
        "line {line} has a semicolon or a tab. Save it with commas between the cells"
      :no_name(line) => "line {line} has no name"
      :extra_answer(line) => "line {line} has an answer after the last target"
    }
  }
}

const leniency = csv.Leniency { trim_around_quotes: true }

pub fn read_class(file: [u8], target_count: Size) -> List<Pupil> {
  text = file.utf8() else fail Problem.not_utf8
  strict = csv.repair(with_lf_line_ends(text), ',', leniency)
  var rows = csv.reader(strict, ','), pupils = List<Pupil>()

  // The error's own line can be far below a quote that was left open, so the row's is used.
  while (rows.next() catch _ { fail Problem.bad_quoting(rows.line) }) {
    if read_pupil(rows.row, rows.line, target_count) is some(pupil) { pupils.push(pupil) }
  }

  if pupils.is_empty() { fail Problem.no_pupils }
  pupils
}

// csv's own allow_lone_cr goes by how the first line ends, and doesn't count a CR inside quotes.
fn with_lf_line_ends(text: Str) -> Text { text.replace("\r\n", "\n").replace("\r", "\n") }

// Returns none for a row that's wholly empty.
fn read_pupil(cells: [Text], line: Size, target_count: Size) -> Pupil? {
  if cells.any(may_hide_rows) { fail Problem.bad_quoting(line) }
  if cells.any(has_wrong_separator) { fail Problem.wrong_separator(line) }

  last_filled = try cells.find_last_where(cell => not unicode.trim(cell).is_empty())
  name = unicode.trim(cells[0])
  if name.is_blank() { fail Problem.no_name(line) }
  if last_filled > target_count { fail Problem.extra_answer(line) }
  Pupil { name, answers: cells[1..last_filled + 1].map(cell => without_spaces(cell)) }
}

// Two ditto marks make one valid quoted cell out of all the rows between them.
fn may_hide_rows(cell: Str) -> Bool { cell.has('\n') and cell.has(',') }

// A spreadsheet may put one of these between its cells. A tab at either end is just white space.
fn has_wrong_separator(cell: Str) -> Bool { cell.has(';') or unicode.trim(cell).has('\t') }

fn without_spaces(cell: Str) -> List<Char> {
  cell.char_list().filter(letter => not letter.is_space())
}
