import ./helpers { with_keys }
import ./worksheet { Request }

// The sheet's targets are 1, with par 4, and 11, with par 5.
fn marks_for(pupils: [Pupil]) -> Text {
  sheet = worksheet.for_calculator(with_keys("7/", 99), Request { seed: 1, count: 2, max_par: 10 })
  var printed = List<u8>()
  report(sheet, pupils, piece => printed.extend(piece))
  printed.into_text() else panic("not UTF-8")
}

fn pupil(name: Str, first: Str, second: Str) -> Pupil {
  Pupil { name, answers: [first.char_list(), second.char_list()] }
}

test "it gives the heading, each pupil in order, and then the class" {
  expected = """
    The Broken Calculator
    Working keys: 7 ÷ =
    Display: 0 to 99

    Sam: 3 of 4
    1. 1: par
    2. 11: 2 over par

    Ada: 0 of 4
    1. 1: blank
    2. 11: shows 77

    Sam: 2 of 4
    1. 1: par
    2. 11: press 2: × is broken

    Class of 3
    1. 1: 2 par, 0 over, 0 wrong, 1 blank
    2. 11: 0 par, 1 over, 2 wrong, 0 blank

    """
  class = [pupil("Sam", "7/7=", "7=77/7="), pupil("Ada", "", "77"), pupil("Sam", "7/7/", "7*7")]
  expect marks_for(class) == expected
}

test "each reason writes keys as the answer key does" {
  expect reason(:not_a_key('(')) == "( is not a key"
  expect reason(:broken(:digit(7))) == "7 is broken"
  expect reason(:out_of_place(:operator(:subtract))) == "− is out of place"
  expect reason(:too_many_digits(1111)) == "1111 is too big"
  expect reason(:no_answer(5)) == "5 ÷ 0 has no answer"
  expect reason(:fraction(5, 2)) == "5 ÷ 2 is a fraction"
  expect reason(:negative(2, 5)) == "2 − 5 is negative"
  expect reason(:too_big(555, :multiply, 2)) == "555 × 2 is too big"
}

test "line breaks and control characters in a name or an answer aren't printed" {
  class = answers.read_class("\"Ng\r\nZoë\rA\nB\u{1b}[2J\",7\u{1b}[A", 2)
  expect marks_for(class).contains("\nNg Zoë A B�[2J: 0 of 4\n1. 1: press 2: � is not a key\n")
}

test "whatever a pupil writes, it adds no line" (name: Text, first: Text, second: Text) {
  lines = marks_for([pupil(name, first, second)]).lines()
  expect lines.size == 11
  expect lines.all(line => line.char_list().all(letter => not letter.is_unsafe_to_print()))
}
