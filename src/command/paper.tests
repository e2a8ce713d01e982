// How a sheet is spread over its pages, on A4 and on Letter.
import server/scenarios { CommandResult, read_file, run_command, write_file }
import /src/main { saved_words, with_tool }
import /src/page_reader { is_inside, marks_on }
import /src/svg { Area }

const a4 = `width="210mm" height="297mm"`
const letter = `width="215.9mm" height="279.4mm"`

type FewTargets = Int where 1 <= it <= 4
type ManyTargets = Int where 1 <= it <= 32

// The lines such as "9. Make 598" on a saved page.
fn targets_on(path: Str) -> List<Text> {
  words = saved_words(path)
  var targets = List<Text>()
  for at, word in words {
    if word.ends_with(". Make") { targets.push("{word} {words[at + 1]}") }
  }

  targets
}

// The page is the paper's size, and has nothing but its background within 6 mm of an edge.
fn fits_paper(page: Str, is_letter: Bool) -> Bool {
  marks = marks_on(page)
  whole = marks[0].area
  (size, width, height) = if is_letter { (letter, 2159, 2794) } else { (a4, 2100, 2970) }  // 0.1 mm
  margin = (60 * whole.height).ceil_div(height)
  printable = Area {
    x: whole.x + margin,
    y: whole.y + margin,
    width: whole.width - 2 * margin,
    height: whole.height - 2 * margin,
  }

  page.contains(size)
    and whole.width * height == whole.height * width
    and page.contains("viewBox=\"{whole.x} {whole.y} {whole.width} {whole.height}\"")
    and marks[1..].all(mark => is_inside(mark.area, printable))
}

test "twelve targets take two sheets of A4, and the second starts with target 9" with scenarios {
  expected = """
    The Broken Calculator
    Working keys: 1 2 5 − × ÷ =
    Display: 0 to 999

    1. Make 3, par 4 (overshoots to 5)
       press      5    −    2    =
       display    5    5    2    3

    2. Make 26, par 5 (divides; overshoots to 52)
       press      5    2    ÷    2    =
       display    5   52   52    2   26

    3. Make 275, par 5 (would take 11 presses without × or ÷)
       press      5    ×    5    5    =
       display    5    5    5   55  275

    4. Make 56, par 6 (divides; overshoots to 112)
       press      1    1    2    ÷    2    =
       display    1   11  112  112    2   56

    5. Make 424, par 6 (would take 10 presses without × or ÷)
       press      2    ×    2    1    2    =
       display    2    2    2   21  212  424

    6. Make 80, par 7 (would take 10 presses without × or ÷)
       press      2    1    −    5    ×    5    =
       display    2   21   21    5   16    5   80

    7. Make 118, par 8 (overshoots to 121)
       press      1    2    1    −    2    −    1    =
       display    1   12  121  121    2  119    1  118

    8. Make 138, par 8 (divides; overshoots to 552)
       press      5    5    2    ÷    2    ÷    2    =
       display    5   55  552  552    2  276    2  138

    9. Make 598, par 9 (overshoots to 610)
       press      5    ×    1    2    2    −    1    2    =
       display    5    5    1   12  122  610    1   12  598

    10. Make 990, par 9 (divides)
       press      2    2    5    ÷    5    ×    2    2    =
       display    2   22  225  225    5   45    2   22  990

    11. Make 177, par 10 (overshoots to 180)
       press      1    2    ×    1    5    −    2    −    1    =
       display    1   12   12    1   15  180    2  178    1  177

    12. Make 751, par 10 (overshoots to 753)
       press      5    −    2    ×    2    5    1    −    2    =
       display    5    5    2    3    2   25  251  753    2  751

    To make it again: --keys 125-x/ --digits 3 --count 12 --max-par 10 --seed 3

    """
  with_tool(() => {
    expect run_command("--seed 3 --count 12 --out week") == CommandResult { stdout: expected }
    kind = each("worksheet", "key")
    expect targets_on("week/{kind}.svg").size == 8
    expect targets_on("week/{kind}-page-2.svg")
      == ["9. Make 598", "10. Make 990", "11. Make 177", "12. Make 751"]
    expect read_file("week/{kind}{each("", "-page-2")}.svg") is some(page) and page.contains(a4)
    expect read_file("week/{kind}-page-3.svg") is none
  })
}

test "a row that needs two lines of boxes goes whole to the next page" with scenarios {
  expected = """
    The Broken Calculator
    Working keys: 9 − =
    Display: 0 to 999

    1. Make 90, par 5 (overshoots to 99)
       press      9    9    −    9    =
       display    9   99   99    9   90

    2. Make 990, par 6 (overshoots to 999)
       press      9    9    9    −    9    =
       display    9   99  999  999    9  990

    3. Make 81, par 7 (overshoots to 99)
       press      9    9    −    9    −    9    =
       display    9   99   99    9   90    9   81

    4. Make 72, par 9 (overshoots to 99)
       press      9    9    −    9    −    9    −    9    =
       display    9   99   99    9   90    9   81    9   72

    5. Make 891, par 9 (overshoots to 999)
       press      9    9    9    −    9    9    −    9    =
       display    9   99  999  999    9   99  900    9  891

    6. Make 801, par 10 (overshoots to 999)
       press      9    9    9    −    9    9    −    9    9    =
       display    9   99  999  999    9   99  900    9   99  801

    7. Make 972, par 10 (overshoots to 999)
       press      9    9    9    −    9    −    9    −    9    =
       display    9   99  999  999    9  990    9  981    9  972

    8. Make 63, par 11 (overshoots to 99)
       press      9    9    −    9    −    9    −    9    −    9    =
       display    9   99   99    9   90    9   81    9   72    9   63

    9. Make 882, par 11 (overshoots to 999)
       press      9    9    9    −    9    9    −    9    −    9    =
       display    9   99  999  999    9   99  900    9  891    9  882

    To make it again: --keys 9- --digits 3 --count 9 --max-par 11 --seed 1

    """
  with_tool(() => {
    expect run_command("--keys 9- --count 9 --max-par 11 --seed 1 --paper a4 --out nines")
      == CommandResult { stdout: expected }
    kind = each("worksheet", "key")
    expect targets_on("nines/{kind}.svg").size == 7
    expect targets_on("nines/{kind}-page-2.svg") == ["8. Make 63", "9. Make 882"]
  })
}

test "eight targets take one sheet of Letter, which replaces a longer sheet's pages"
    with scenarios {
  expected = """
    The Broken Calculator
    Working keys: 1 2 5 − × ÷ =
    Display: 0 to 999

    1. Make 275, par 5 (would take 11 presses without × or ÷)
       press      5    ×    5    5    =
       display    5    5    5   55  275

    2. Make 56, par 6 (divides; overshoots to 112)
       press      1    1    2    ÷    2    =
       display    1   11  112  112    2   56

    3. Make 80, par 7 (would take 10 presses without × or ÷)
       press      2    1    −    5    ×    5    =
       display    2   21   21    5   16    5   80

    4. Make 118, par 8 (overshoots to 121)
       press      1    2    1    −    2    −    1    =
       display    1   12  121  121    2  119    1  118

    5. Make 138, par 8 (divides; overshoots to 552)
       press      5    5    2    ÷    2    ÷    2    =
       display    5   55  552  552    2  276    2  138

    6. Make 598, par 9 (overshoots to 610)
       press      5    ×    1    2    2    −    1    2    =
       display    5    5    1   12  122  610    1   12  598

    7. Make 990, par 9 (divides)
       press      2    2    5    ÷    5    ×    2    2    =
       display    2   22  225  225    5   45    2   22  990

    8. Make 751, par 10 (overshoots to 753)
       press      5    −    2    ×    2    5    1    −    2    =
       display    5    5    2    3    2   25  251  753    2  751

    To make it again: --keys 125-x/ --digits 3 --count 8 --max-par 10 --seed 3 --paper letter

    """
  with_tool(() => {
    write_file("week/worksheet-2.svg", "mine\n")
    expect run_command("--seed 3 --count 12 --out week").exit_code == 0
    expect run_command("--seed 3 --paper letter --out week") == CommandResult { stdout: expected }

    kind = each("worksheet", "key")
    expect read_file("week/{kind}.svg") is some(page) and page.contains(letter)
    expect targets_on("week/{kind}.svg").size == 8
    expect read_file("week/{kind}-page-2.svg") is none
    expect read_file("week/worksheet-2.svg") == "mine\n"
  })
}

test "every target is on one page of the worksheet and the same page of the key, within the margins" (
  count: ManyTargets,
  seed: Int,
  has_long_rows: Bool,
  is_letter: Bool,
) with scenarios {
  paper = if is_letter { "letter" } else { "a4" }
  keys = if has_long_rows { "9-" } else { "37+-x/ --digits 2" }
  with_tool(() => {
    run = run_command("--keys {keys} --max-par 40 -n {count} -s {seed} --paper {paper} --out week")
    printed = run.stdout.lines().filter(line => line.contains(". Make "))
    expect printed.size == count

    var saved = List<Text>(), ending = ".svg", number = 1
    while read_file("week/worksheet{ending}") is not none {
      expect targets_on("week/key{ending}") == targets_on("week/worksheet{ending}")
      saved += targets_on("week/worksheet{ending}")
      for kind in ["worksheet", "key"] {
        expect read_file("week/{kind}{ending}") is some(page) and fits_paper(page, is_letter)
      }

      number += 1
      ending = "-page-{number}.svg"
    }

    expect saved == printed.map(line => "{line.cut(',').0}")
  })
}

test "the paper changes nothing that's printed but the last option" (count: FewTargets, seed: Int)
    with scenarios {
  options = "--digits 2 -n {count} -s {seed}"
  with_tool(() => {
    usual = run_command(options)
    expect run_command("{options} --paper a4") == usual
    expect run_command("{options} --paper letter")
      == CommandResult { stdout: "{usual.stdout.trim_end()} --paper letter\n" }
  })
}
