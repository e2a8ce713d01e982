import ./answers_model { slow_class_in }

// The tests build their files from the samples in these tables.
table LineEnd | text: Str {
  lf          | "\n"
  cr_lf       | "\r\n"
  cr          | "\r"
}

// A garbled file has these in any order.
table Piece       | text: Str {
  word            | "Ada"
  digit           | "7"
  comma           | ","
  quote           | "\""
  space           | " "
  cr              | "\r"
  lf              | "\n"
  byte_order_mark | "\u{feff}"
  semicolon       | ";"
  tab             | "\t"
}

// These make good rows, each kind of faulty one, and quotes that run over several lines.
table Line      | text: Str {
  name_only     | "Ada"
  full          | "Ben,7,77"
  empty         | ""
  space         | " "
  no_name       | ",7"
  extra_answer  | "Cy,7,7,7"
  opening_quote | "\"Dee"
  closing_quote | "7\",7"
}

// A spreadsheet's cells, which it quotes as they need.
table SavedName | text: Str {
  plain         | "Ada"
  with_comma    | "Ng, Zoë"
  with_quotes   | " Sam \"Sums\" Lee"
}

table SavedAnswer | text: Str {
  blank           | ""
  plain           | "7/7="
  spaced          | " 77 / 7 = "
}

// A person who types a file quotes nothing, and may use a quote for anything else.
table TypedAnswer | text: Str {
  blank           | ""
  plain           | "7/7="
  ditto           | "\""
  spaced_ditto    | " \" "
  two_quotes      | "\"\""
  quote_before    | "\"7"
  quote_after     | "7\""
}

type TypedRow = List<TypedAnswer> where it.size <= 2

// The pupils of a sheet with two targets, each as a name and two answers with bars between them.
fn class_in(file: [u8]) -> List<Text> {
  read_class(file, 2)
    .map(pupil => "{pupil.name}|{spelled(pupil.answer(0))}|{spelled(pupil.answer(1))}")
}

fn spelled(answer: [Char]) -> Text { answer.map(letter => "{letter}").join("") }

fn refusal(file: [u8]) -> Problem? {
  _ = read_class(file, 2) catch problem { return problem }
  none
}

fn saved_with(separator: csv.Separator, rows: [[Text; 3]]) -> Text {
  var writer = csv.Writer.for_programs(separator)
  for row in rows { writer.write_row(row) }
  writer.take_text()
}

fn expect_same_as_slow(file: Str) {
  expected = slow_class_in(file) catch problem {
    expect (file, refusal(file)) == (file, some(problem))
    return
  }

  expect (file, class_in(file)) == (file, expected)
}

test "each row is a pupil, even if another has the same name" {
  expect class_in("Sam,7/7=,77/7=\nSam,1,2") == ["Sam|7/7=|77/7=", "Sam|1|2"]
}

test "it reads what a spreadsheet saves" {
  (mark, end) = (each("", "\u{feff}"), each(LineEnd.all).text)
  expect class_in("{mark}\"Ng, \"\"Zoë\"\"\",\"7÷7=\",\"1,2\"{end}Lee,,7{end}")
    == ["Ng, \"Zoë\"|7÷7=|1,2", "Lee||7"]
}

test "spaces around a cell or inside an answer are ignored" {
  expect class_in(" Mary Ann\u{a0},\t7 / 7\u{3000}=\t,  \n") == ["Mary Ann|7/7=|"]
  expect class_in("\u{feff} \" Ng, Zoë \" ,\t\"7/\r\n7=\" ,77\n") == ["Ng, Zoë|7/7=|77"]
  expect class_in("Ada\nBen,\"7\r7\"\n") == ["Ada||", "Ben|77|"]
}

test "a CR alone is a line break wherever it is, even beside another" {
  expect class_in("Ada\nBen,7\r7\n") == ["Ada||", "Ben|7|", "7||"]
  expect refusal(each("Ada\r\r\n,7", "Ada\n\r,7", "\"Ada\r\"\r,7")) == :no_name(3)
}

test "missing answers are blank, and empty rows and spare empty cells are ignored" {
  expect class_in("\nAda\n,,,,\n \n\"\", \nBen,1,2,, ,\"\"\n\n") == ["Ada||", "Ben|1|2"]
}

test "a file with no pupils, or that isn't UTF-8, is refused" {
  expect class_in(each("", "\u{feff}", "\r\n", ",,\n , \n")) fails :no_pupils
  expect class_in(concat(["Ada,1\nZo", [0xeb], ",2\n"])) fails :not_utf8
}

test "a semicolon, or a tab that isn't at an end, is refused in any cell" {
  cell = each(";", "7;", "7 /\t7", "\"Ng; Zoë\"", "\"7\t7\"", "\"7\n\t7\"")
  expect refusal(each("{cell},7", "Ada,{cell}", "Ada,7,7,{cell}")) == :wrong_separator(1)
  expect class_in("\t\nAda\t\u{a0},\"\u{a0}\t7\t\n\",\t,\t") == ["Ada|7|"]
}

test "a line break and a comma, anywhere in any one cell, are bad quoting" {
  end = each(LineEnd.all).text
  cell = each("\"{end},\"", "\",{end}\"", "\"7,7{end}7\"", "\"Ng, Zoë {end} \"")
  expect refusal(each("{cell},7", "Ada,{cell}", "Ada,7,7,{cell}")) == :bad_quoting(1)
}

test "a refusal gives the first faulty line, counting empty lines and those inside quotes" {
  (row, problem) = each(
    (" ,1", Problem.no_name(5)),
    (" \u{feff}", Problem.no_name(5)),
    ("Ben,1,2,3", Problem.extra_answer(5)),
    ("Ben,,,,3", Problem.extra_answer(5)),
    ("Ben;1;2", Problem.wrong_separator(5)),
    (",1\t2", Problem.wrong_separator(5)),
    ("Ben,1,2,3,;", Problem.wrong_separator(5)),
    ("Ben;1,\"5\"5", Problem.bad_quoting(5)),
    ("\"Ben\"\t\"1\"", Problem.bad_quoting(5)),
    (",1;2,\"\n,\"", Problem.bad_quoting(5)),
    ("Ben,5\"5", Problem.bad_quoting(5)),
    ("Ben,\"5\"5", Problem.bad_quoting(5)),
    ("Ben,\"55", Problem.bad_quoting(5)),
  )
  later = each("", ",1", "Cy,1,2,3", "Cy;1", "Cy,\"5\"", "Cy,5\"5")
  file = ["Ada,\"1", "2\"", "", ",,", row, later].join(each(LineEnd.all).text)
  expect refusal(file) == problem
}

test "any cells that are written as CSV are refused, or read back but for spaces and line ends" (
  rows: List<[Text; 3]>,
) {
  var file = csv.Writer.for_programs(','), expected = List<Text>()
  for [name, first, second] in rows + [["", "", ""]] {
    cells: [Text; 3] = ["<{name}>", first, second]
    if cells.any(cell => cell.has(',') and (cell.has('\r') or cell.has('\n'))) {
      expect refusal(saved_with(',', [cells])) == :bad_quoting(1)
      continue
    }

    if cells.any(cell => unicode.trim(cell).has(';') or unicode.trim(cell).has('\t')) {
      expect refusal(saved_with(',', [cells])) == :wrong_separator(1)
      continue
    }

    file.write_row(cells)
    presses = "{first}|{second}".char_list().filter(letter => not letter.is_space())
    name_lines = name.split_text("\r\n").list().flat_map(part => part.split('\r').list())
    expected.push("<{name_lines.join("\n")}>|{spelled(presses)}")
  }

  expect class_in(file.take_text()) == expected
}

test "however a file is garbled, a pupil has a name and no answer too many" (pieces: List<Piece>) {
  file = pieces.map(piece => piece.text).join("")
  pupils = read_class(file, 2) catch _ { return }
  expect pupils.size > 0
    and pupils.all(pupil => not pupil.name.is_blank() and pupil.answers.size <= 2)
}

test "every file of up to five pieces is read or refused as a slow reader says" {
  var files: List<Text> = [""]
  for _ in 0..5 {
    files = files.flat_map(file => Piece.all.map(piece => file + piece.text))
    for file in files { expect_same_as_slow(file) }
  }
}

test "a longer file is read or refused as a slow reader says" (
  cells: List<(List<Piece>, Bool, LineEnd?)>,
) {
  var file = ""
  for (pieces, is_quoted, end) in cells {
    cell = pieces.first_items(3).map(piece => piece.text).join("")
    file += if is_quoted { "\"{cell}\"" } else { cell }
    file += if end is some(ending) { "{ending.text}Ben," } else { "," }
    expect_same_as_slow("Ada,{file}")
  }
}

test "a file is read or refused in the same way, whichever end each line has" (
  lines: List<(Line, LineEnd)>,
) {
  var plain = "", mixed = ""
  for (line, end) in lines {
    next = "{line.text}{end.text}"
    if mixed.ends_with("\r") and next == "\n" { continue }  // That would be one CR LF.
    plain += "{line.text}\n"
    mixed += next
    expect refusal(mixed) == refusal(plain)
    if refusal(plain) is none { expect read_class(mixed, 2) == read_class(plain, 2) }
  }
}

test "whatever a spreadsheet puts between cells, a class is marked on its own answers or refused" (
  rows: List<(SavedName, [SavedAnswer; 2])>,
) {
  class: List<[Text; 3]> =
    rows.map(((name, [first, second])) => [name.text, first.text, second.text])

  // With no answer at all, a file's tabs are just white space at the ends of its rows.
  if class.all(([_, first, second]) => first.is_empty() and second.is_empty()) { return }

  expected = class_in(saved_with(',', class))
  file = saved_with(each(';', '\t'), class)
  expect refusal(file) is not none or class_in(file) == expected
}

test "whatever quotes are typed as answers, each pupil is marked in order or the file is refused" (
  rows: List<(TypedRow, LineEnd)>,
) {
  var file = "", names = List<Text>()
  for at, (answers, end) in rows {
    name = "Pupil {at}"
    file += name + answers.map(answer => ",{answer.text}").join("") + end.text
    names.push(name)
    if refusal(file) is none { expect read_class(file, 2).map(pupil => pupil.name) == names }
  }
}
