// The marks that --mark gives. answer_files.tests has how it reads a file, or refuses it.
import server/scenarios { CommandResult, read_file, run_command, write_file }
import /src/main { with_tool }

test "--mark prints each pupil's marks and then the class's" with scenarios {
  expected = """
    The Broken Calculator
    Working keys: 1 2 5 − × ÷ =
    Display: 0 to 999

    Ada: 14 of 16
    1. 275: par
    2. 56: par
    3. 80: blank
    4. 118: par
    5. 138: par
    6. 598: par
    7. 990: par
    8. 751: par

    Ben: 1 of 16
    1. 275: 2 over par
    2. 56: press 3: + is broken
    3. 80: shows 5
    4. 118: press 5: 7 is broken
    5. 138: press 6: 555 × 2 is too big
    6. 598: press 4: 2 − 5 is negative
    7. 990: press 4: 5 ÷ 2 is a fraction
    8. 751: press 4: 1111 is too big

    Cy: 3 of 16
    1. 275: par
    2. 56: press 7: = is out of place
    3. 80: press 1: ( is not a key
    4. 118: 1 over par
    5. 138: shows 276
    6. 598: blank
    7. 990: blank
    8. 751: blank

    Class of 3
    1. 275: 2 par, 1 over, 0 wrong, 0 blank
    2. 56: 1 par, 0 over, 2 wrong, 0 blank
    3. 80: 0 par, 0 over, 2 wrong, 1 blank
    4. 118: 1 par, 1 over, 1 wrong, 0 blank
    5. 138: 1 par, 0 over, 2 wrong, 0 blank
    6. 598: 1 par, 0 over, 1 wrong, 1 blank
    7. 990: 1 par, 0 over, 1 wrong, 1 blank
    8. 751: 1 par, 0 over, 1 wrong, 1 blank

    """
  with_tool(() => {
    write_file(
      "class.csv",
      """
        Ada,55x5=,112/2=,,121-1-2=,552/2/2=,122x5-12=,225/5x22=,5-2x251-2=
        Ben,11x5x5=,55+1=,21-5x5,125-7=,555x2/2=,2-5=,5/2=,1111
        Cy,55x5x,112/2==,(21-5)x5=,121-2=-1=,552/2/2=x2=

        """,
    )
    expect run_command("--keys 125-x/ --digits 3 --count 8 --max-par 10 --seed 3 --mark class.csv")
      == CommandResult { stdout: expected }
  })
}

test "zeros, other spellings and presses after = are marked by the calculator's rules"
    with scenarios {
  expected = """
    The Broken Calculator
    Working keys: 0 5 + − × ÷ =
    Display: 0 to 999

    Dee: 5 of 16
    1. 1: press 4: 5 ÷ 0 has no answer
    2. 275: 1 over par
    3. 20: 2 over par
    4. 125: shows 5
    5. 80: par
    6. 99: press 8: 500 + 500 is too big
    7. 516: press 2: . is not a key
    8. 405: 2 over par

    Eve: 2 of 16
    1. 1: shows 0
    2. 275: press 6: 2 is broken
    3. 20: par
    4. 125: press 10: 625 × 5 is too big
    5. 80: press 3: = is out of place
    6. 99: press 4: 0 ÷ 0 has no answer
    7. 516: press 1: = is out of place
    8. 405: press 4: 5050 is too big

    Class of 2
    1. 1: 0 par, 0 over, 2 wrong, 0 blank
    2. 275: 0 par, 1 over, 1 wrong, 0 blank
    3. 20: 1 par, 1 over, 0 wrong, 0 blank
    4. 125: 0 par, 0 over, 2 wrong, 0 blank
    5. 80: 1 par, 0 over, 1 wrong, 0 blank
    6. 99: 0 par, 0 over, 2 wrong, 0 blank
    7. 516: 0 par, 0 over, 2 wrong, 0 blank
    8. 405: 0 par, 1 over, 1 wrong, 0 blank

    """
  with_tool(() => {
    write_file(
      "class.csv",
      """
        Dee,5/0=,055X5=,5*5-5+0=,5×5×5=5,5x5+55=,500+500-,5.5,505-50-50-0=
        Eve,5-5/5=,5x55=275,5x5−5=,5x5x5x5x5=,5x=,0/0=,=,5050

        """,
    )
    expect run_command("--keys 05+-x/ --seed 1 --mark class.csv")
      == CommandResult { stdout: expected }
  })
}

test "an en dash is the − key in an answer" with scenarios {
  expected = """
    The Broken Calculator
    Working keys: 9 − =
    Display: 0 to 999

    Ada: 2 of 2
    1. 90: par

    Ben: 0 of 2
    1. 90: press 5: 9 − 99 is negative

    Cy: 0 of 2
    1. 90: press 4: − is out of place

    Class of 3
    1. 90: 1 par, 0 over, 2 wrong, 0 blank

    """
  with_tool(() => {
    expect run_command("--seed 3 --mark -", input: "Ada,,,21–5x5=").stdout
      .contains("\n3. 80: par\n")

    write_file("class.csv", "Ada,99 – 9 =\nBen,9–99=\nCy,99––9=\n")
    expect run_command("--keys 9- --count 1 --seed 1 --target 90 --mark class.csv")
      == CommandResult { stdout: expected }
  })
}

test "a sheet of two pages, on a calculator that the seed chose, is marked in order"
    with scenarios {
  expected = """
    The Broken Calculator
    Working keys: 1 2 5 − × ÷ =
    Display: 0 to 999

    Ada: 6 of 24
    1. 3: par
    2. 26: par
    3. 275: blank
    4. 56: blank
    5. 424: blank
    6. 80: blank
    7. 118: blank
    8. 138: blank
    9. 598: blank
    10. 990: blank
    11. 177: par
    12. 751: press 10: 501 ÷ 2 is a fraction

    Class of 1
    1. 3: 1 par, 0 over, 0 wrong, 0 blank
    2. 26: 1 par, 0 over, 0 wrong, 0 blank
    3. 275: 0 par, 0 over, 0 wrong, 1 blank
    4. 56: 0 par, 0 over, 0 wrong, 1 blank
    5. 424: 0 par, 0 over, 0 wrong, 1 blank
    6. 80: 0 par, 0 over, 0 wrong, 1 blank
    7. 118: 0 par, 0 over, 0 wrong, 1 blank
    8. 138: 0 par, 0 over, 0 wrong, 1 blank
    9. 598: 0 par, 0 over, 0 wrong, 1 blank
    10. 990: 0 par, 0 over, 0 wrong, 1 blank
    11. 177: 1 par, 0 over, 0 wrong, 0 blank
    12. 751: 0 par, 0 over, 1 wrong, 0 blank

    """
  with_tool(() => {
    write_file("class.csv", "Ada,5-2=,52/2=,,,,,,,,,15x12-1-2=,251x2-1/2=\n")
    expect run_command("--seed 3 --count 12 --mark class.csv") == CommandResult { stdout: expected }
  })
}

test "--mark marks a sheet with a chosen target" with scenarios {
  expected = """
    The Broken Calculator
    Working keys: 1 2 5 − × ÷ =
    Display: 0 to 999

    Ada: 2 of 2
    1. 180: par

    Ben: 1 of 2
    1. 180: 3 over par

    Cy: 0 of 2
    1. 180: press 2: 8 is broken

    Class of 3
    1. 180: 1 par, 1 over, 1 wrong, 0 blank

    """
  with_tool(() => {
    write_file("class.csv", "Ada,12x15=\nBen,5-2x12x5=\nCy,18x10=\n")
    expect run_command(
      "--keys 125-x/ --digits 3 --count 1 --max-par 10 --seed 3 --target 180 --mark class.csv"
    ) == CommandResult { stdout: expected }
  })
}

test "whatever fails, a class gets all of its marks or a failure, and its file is unchanged"
    with scenarios {
  contents = "Ada,7/7=,77/7=\nBen,7/77=\n"
  command = "--keys 7/ --digits 2 --count 2 --seed 1 --mark class.csv"
  with_tool(() => {
    write_file("class.csv", contents)
    wanted = run_command(command)
    outcome = simulate(() => run_command(command))
    if outcome.exit_code == 0 { expect outcome == wanted }
    if outcome.exit_code == 4 {
      expect outcome.stdout == "" and outcome.stderr.contains("class.csv")
    }

    expect read_file("class.csv") == contents
  })
}
