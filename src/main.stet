import cli
import io
import ./answers
import ./calculator { Number }
import ./notation
import ./pages
import ./refusal { Refusal }
import ./results
import ./saving
import ./svg { Paper }
import ./wording
import ./worksheet { Request, Worksheet }

const program: Literal = "broken-calculator"

// How a run can go wrong. A wrong option isn't here, since cli.report gives that its code of 2.
table Failure  | exit_code: u8 {
  no_sheet     | 1
  output_lost  | 3
  file_refused | 4
}

type DisplayWidth = Int where 2 <= it <= 4
type Count = Int where it >= 1, "has to be at least 1"
type Par = Int where it >= 4, "has to be at least 4, since even 1 + 1 = takes four presses"

// Makes puzzles about reaching numbers on a calculator with only a few working keys.
data Options {
  out: cli.File?,            // save worksheet.svg, key.svg and any later pages in this folder
  keys: Text?,               // the keys that work, such as 37+x/ (default: chosen by the seed)
  digits: DisplayWidth = 3,  // how many digits the display has
  count: Count = 8,          // how many targets to set
  max_par: Par = 10,         // the most presses that a target may need
  seed: Int?,                // the same seed and options make the same sheet (default: a new one)
  target: Int?,              // put this number on the sheet, as one of the targets
  no_hints: Bool,            // leave the hints off the worksheet
  paper: Paper = :a4,        // the paper that the pages are for
  mark: cli.FileOrDash?,     // mark a class's answers to the sheet, from this CSV file
}
  where mark is none or seed is not none, "--mark needs the --seed of the sheet that was set",
    mark is none or out is none, "--mark saves nothing, so it can't go with --out",
    if target is some(number) { 1 <= number < 10.pow(digits) },
    "--target has to be from 1 to the largest number that the display can show"

Options is cli.Cli {
  out as "-o --out FOLDER",
  keys as "-k --keys KEYS",
  count as "-n --count",
  seed as "-s --seed",
  paper as "--paper",
  mark as "--mark FILE"
}

fn report(failure: Failure, message: LogLine) -> u8 {
  io.report(failure.exit_code, "{program}: {message}")
}

fn make_sheet(options: Options, seed: Int) -> Worksheet {
  claim terminates
  claim if succeeds {
    result.calculator.largest + 1 == 10.power(options.digits)
      and result.calculator.is_mostly_broken()
      and result.request == Request {
        seed,
        count: options.count,
        max_par: options.max_par,
        target: options.target,
        has_hints: not options.no_hints,
        paper: options.paper,
      }
  }

  largest = Number(10.pow(options.digits) - 1)
  request = Request {
    seed,
    count: options.count,
    max_par: options.max_par,
    target: options.target,
    has_hints: not options.no_hints,
    paper: options.paper,
  }

  keys = options.keys else return worksheet.for_random_calculator(largest, request)
  worksheet.for_calculator(notation.read_calculator(keys, largest), request)
}

fn deliver(sheet: Worksheet, out: cli.File?) {
  if out is some(folder) { saving.save(folder.path(), pages.draw(sheet)) }
  io.with_stdout(print => print(wording.answer_key(sheet)))
}

// Nothing is printed until the whole file has been read, so a refused file gets no marks.
fn mark_class(sheet: Worksheet, file: cli.FileOrDash) -> u8 {
  claim never uses files except [files.read]

  pupils = {
    contents = io.reader_or_stdin(file.path()).read_all()
    answers.read_class(contents, sheet.puzzles.size)
  } catch e {
    name: LogLine = if file.file() is none { "standard input" } else { "{file}" }
    return match e {
      io.Error(unread) => report(:file_refused, "{unread}")
      answers.Problem(problem) => report(:file_refused, "{name}: {problem}")
    }
  }

  io.with_stdout(print => results.report(sheet, pupils, print)) catch e {
    return report(:output_lost, "{e}")
  }

  0
}

fn main() -> u8 {
  options = cli.read<Options>(program) catch e { return cli.report(e) }
  sheet = make_sheet(options, options.seed else Random.below(1_000_000)) catch e {
    return match e {
      notation.KeysProblem(problem) => cli.report(cli.invalid(program, problem.message))
      Refusal(refusal) => report(:no_sheet, "{refusal}")
    }
  }

  if options.mark is some(file) { return mark_class(sheet, file) }
  deliver(sheet, options.out) catch e { return report(:output_lost, "{e}") }

  0
}
