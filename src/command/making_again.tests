// The options after "To make it again" make that very sheet, and mark it.
import server/scenarios { CommandResult, read_file, run_command }
import /src/helpers { NarrowTarget }
import /src/main { saved_pages, saved_words, with_tool }

type SomeTargets = Int where 1 <= it <= 12
type RoomyPar = Int where it >= 7

fn recipe_in(text: Str) -> Str {
  (_, some(rest)) = text.cut_text("To make it again: ") else panic("no recipe")
  rest.trim()
}

fn footer_on(path: Str) -> Text { saved_words(path).last() else panic("nothing is written") }

// Marking with these options gives the key's own heading, and full marks for its solutions.
fn expect_full_marks(options: Str, key: Str, count: Int) {
  solutions = key.lines().filter_map(line => line.strip_prefix("   press")).join(",")
  marks = run_command("{options} --mark -", input: "Key,{solutions}").stdout.lines()
  expect marks[..4] == key.lines()[..4]
  expect marks[4] == "Key: {2 * count} of {2 * count}"
}

// Returns the printed key, whose last line has the same options as every page.
fn expect_made_again(options: Str, count: Int) -> Text {
  first = run_command("{options} --out first")
  recipe = recipe_in(first.stdout)
  footer = footer_on("first/key.svg")
  expect recipe_in(footer) == recipe
  for name, _ in saved_pages("first") { expect footer_on("first/{name}") == footer }

  expect run_command("{recipe} --out again") == first
  expect saved_pages("again") == saved_pages("first")
  expect_full_marks(recipe, first.stdout, count)
  first.stdout
}

test "the last line's options make the same sheet again" with scenarios {
  (options, count) = each(("", 8), ("--seed -5 --digits 2 -n 3 --max-par 7", 3))
  with_tool(() => {
    key = expect_made_again(options, count)
    expect run_command(recipe_in(key)) == CommandResult { stdout: key }
  })
}

test "whatever the options, any one page is enough to make its sheet again and mark it" (
  count: SomeTargets,
  max_par: RoomyPar?,
  seed: Int?,
  target: NarrowTarget,
  no_hints: Bool,
  is_letter: Bool,
) with scenarios {
  set_time_limit(120s)
  var options = "-n {count} "
    + each("", "--digits 2", "-k ÷7×3+", "-k ÷7×3+ --digits 2", "--digits 2 --target {target}"[..])
  if max_par is some(par) { options += " --max-par {par}" }
  if seed is some(number) { options += " -s {number}" }
  if no_hints { options += " --no-hints" }
  if is_letter { options += " --paper letter" }
  with_tool(() => {
    key = expect_made_again(options, count)
    if options.contains("--target") { expect key.contains(". Make {target}, ") }

    // With a seed, the options that the teacher typed will mark it too.
    if seed is not none { expect_full_marks(options, key, count) }
  })
}

test "a worksheet without hints is made again without them" with scenarios {
  with_tool(() => {
    recipe = recipe_in(run_command("-s 1 --no-hints").stdout)
    expect run_command("{recipe} --out again").exit_code == 0
    expect read_file("again/worksheet.svg") is some(page) and not page.contains("Hint:")
  })
}

test "two worksheets with the same sheet number have different footers" with scenarios {
  with_tool(() => {
    expect run_command("--seed 3 --out usual").exit_code == 0
    expect run_command("--seed 3 --target 100 --out chosen").exit_code == 0
    expect footer_on("usual/worksheet.svg") != footer_on("chosen/worksheet.svg")
    expect footer_on("usual/worksheet.svg")
      == "Sheet 3. To make it again: --keys 125-x/ --digits 3 --count 8 --max-par 10 --seed 3"
  })
}

test "the paper comes last in the options that make a sheet again" with scenarios {
  expected = """
    The Broken Calculator
    Working keys: 7 ÷ =
    Display: 0 to 99

    1. Make 1, par 4 (divides; overshoots to 7)
       press     7   ÷   7   =
       display   7   7   7   1

    2. Make 11, par 5 (divides; overshoots to 77)
       press     7   7   ÷   7   =
       display   7  77  77   7  11

    To make it again: --keys 7/ --digits 2 --count 2 --max-par 10 --seed 1 --no-hints --paper letter

    """
  with_tool(() => {
    expect run_command("--paper letter --keys 7/ --digits 2 --count 2 --seed 1 --no-hints")
      == CommandResult { stdout: expected }
  })
}
