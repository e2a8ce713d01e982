// What some whole commands print, as their owner gave it. main.tests has the commands.

pub const three_pupils = """
  The Broken Calculator
  Working keys: 1 2 5 − × ÷ =
  Display: 0 to 999

  Ada: 14 of 16
  1. 275: par
  2. 56: par
  3. 80: blank
  4. 118: par
  5. 138: par
  6. 598: par
  7. 990: par
  8. 751: par

  Ben: 1 of 16
  1. 275: 2 over par
  2. 56: press 3: + is broken
  3. 80: shows 5
  4. 118: press 5: 7 is broken
  5. 138: press 6: 555 × 2 is too big
  6. 598: press 4: 2 − 5 is negative
  7. 990: press 4: 5 ÷ 2 is a fraction
  8. 751: press 4: 1111 is too big

  Cy: 3 of 16
  1. 275: par
  2. 56: press 7: = is out of place
  3. 80: press 1: ( is not a key
  4. 118: 1 over par
  5. 138: shows 276
  6. 598: blank
  7. 990: blank
  8. 751: blank

  Class of 3
  1. 275: 2 par, 1 over, 0 wrong, 0 blank
  2. 56: 1 par, 0 over, 2 wrong, 0 blank
  3. 80: 0 par, 0 over, 2 wrong, 1 blank
  4. 118: 1 par, 1 over, 1 wrong, 0 blank
  5. 138: 1 par, 0 over, 2 wrong, 0 blank
  6. 598: 1 par, 0 over, 1 wrong, 1 blank
  7. 990: 1 par, 0 over, 1 wrong, 1 blank
  8. 751: 1 par, 0 over, 1 wrong, 1 blank

  """

pub const spreadsheet_marks = """
  The Broken Calculator
  Working keys: 7 ÷ =
  Display: 0 to 99

  Ng, Zoë: 3 of 4
  1. 1: par
  2. 11: 2 over par

  Sam: 1 of 4
  1. 1: 2 over par
  2. 11: press 1: ÷ is out of place

  Sam: 0 of 4
  1. 1: press 3: ÷ is out of place
  2. 11: press 7: 11 ÷ 7 is a fraction

  Lee: 0 of 4
  1. 1: blank
  2. 11: blank

  Class of 4
  1. 1: 1 par, 1 over, 1 wrong, 1 blank
  2. 11: 0 par, 1 over, 2 wrong, 1 blank

  """

pub const odd_presses = """
  The Broken Calculator
  Working keys: 0 5 + − × ÷ =
  Display: 0 to 999

  Dee: 5 of 16
  1. 1: press 4: 5 ÷ 0 has no answer
  2. 275: 1 over par
  3. 20: 2 over par
  4. 125: shows 5
  5. 80: par
  6. 99: press 8: 500 + 500 is too big
  7. 516: press 2: . is not a key
  8. 405: 2 over par

  Eve: 2 of 16
  1. 1: shows 0
  2. 275: press 6: 2 is broken
  3. 20: par
  4. 125: press 10: 625 × 5 is too big
  5. 80: press 3: = is out of place
  6. 99: press 4: 0 ÷ 0 has no answer
  7. 516: press 1: = is out of place
  8. 405: press 4: 5050 is too big

  Class of 2
  1. 1: 0 par, 0 over, 2 wrong, 0 blank
  2. 275: 0 par, 1 over, 1 wrong, 0 blank
  3. 20: 1 par, 1 over, 0 wrong, 0 blank
  4. 125: 0 par, 0 over, 2 wrong, 0 blank
  5. 80: 1 par, 0 over, 1 wrong, 0 blank
  6. 99: 0 par, 0 over, 2 wrong, 0 blank
  7. 516: 0 par, 0 over, 2 wrong, 0 blank
  8. 405: 0 par, 1 over, 1 wrong, 0 blank

  """

pub const twelve_marked = """
  The Broken Calculator
  Working keys: 1 2 5 − × ÷ =
  Display: 0 to 999

  Ada: 6 of 24
  1. 3: par
  2. 26: par
  3. 275: blank
  4. 56: blank
  5. 424: blank
  6. 80: blank
  7. 118: blank
  8. 138: blank
  9. 598: blank
  10. 990: blank
  11. 177: par
  12. 751: press 10: 501 ÷ 2 is a fraction

  Class of 1
  1. 3: 1 par, 0 over, 0 wrong, 0 blank
  2. 26: 1 par, 0 over, 0 wrong, 0 blank
  3. 275: 0 par, 0 over, 0 wrong, 1 blank
  4. 56: 0 par, 0 over, 0 wrong, 1 blank
  5. 424: 0 par, 0 over, 0 wrong, 1 blank
  6. 80: 0 par, 0 over, 0 wrong, 1 blank
  7. 118: 0 par, 0 over, 0 wrong, 1 blank
  8. 138: 0 par, 0 over, 0 wrong, 1 blank
  9. 598: 0 par, 0 over, 0 wrong, 1 blank
  10. 990: 0 par, 0 over, 0 wrong, 1 blank
  11. 177: 1 par, 0 over, 0 wrong, 0 blank
  12. 751: 0 par, 0 over, 1 wrong, 0 blank

  """

pub const marked_180 = """
  The Broken Calculator
  Working keys: 1 2 5 − × ÷ =
  Display: 0 to 999

  Ada: 2 of 2
  1. 180: par

  Ben: 1 of 2
  1. 180: 3 over par

  Cy: 0 of 2
  1. 180: press 2: 8 is broken

  Class of 3
  1. 180: 1 par, 1 over, 1 wrong, 0 blank

  """

pub const mixed_line_ends = """
  The Broken Calculator
  Working keys: 7 ÷ =
  Display: 0 to 99

  Ada: 2 of 4
  1. 1: par
  2. 11: blank

  Ben: 0 of 4
  1. 1: blank
  2. 11: blank

  Cy: 4 of 4
  1. 1: par
  2. 11: par

  Class of 3
  1. 1: 2 par, 0 over, 0 wrong, 1 blank
  2. 11: 1 par, 0 over, 0 wrong, 2 blank

  """

pub const quoted_cells = """
  The Broken Calculator
  Working keys: 7 ÷ =
  Display: 0 to 99

  Ng, Zoë: 4 of 4
  1. 1: par
  2. 11: par

  Ada Lee: 0 of 4
  1. 1: press 2: , is not a key
  2. 11: blank

  Class of 2
  1. 1: 1 par, 0 over, 1 wrong, 0 blank
  2. 11: 1 par, 0 over, 0 wrong, 1 blank

  """

pub const chosen_90 = """
  The Broken Calculator
  Working keys: 9 − =
  Display: 0 to 999

  1. Make 90, par 5 (overshoots to 99)
     press      9    9    −    9    =
     display    9   99   99    9   90

  To make it again: --keys 9- --digits 3 --count 1 --max-par 10 --seed 1 --target 90

  """

pub const marked_90 = """
  The Broken Calculator
  Working keys: 9 − =
  Display: 0 to 999

  Ada: 2 of 2
  1. 90: par

  Ben: 0 of 2
  1. 90: press 5: 9 − 99 is negative

  Cy: 0 of 2
  1. 90: press 4: − is out of place

  Class of 3
  1. 90: 1 par, 0 over, 2 wrong, 0 blank

  """
