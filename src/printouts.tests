// What some whole commands print, as their owner gave it. main.tests has the commands.

pub const spreadsheet_marks = """
  The Broken Calculator
  Working keys: 7 ÷ =
  Display: 0 to 99

  Ng, Zoë: 3 of 4
  1. 1: par
  2. 11: 2 over par

  Sam: 1 of 4
  1. 1: 2 over par
  2. 11: press 1: ÷ is out of place

  Sam: 0 of 4
  1. 1: press 3: ÷ is out of place
  2. 11: press 7: 11 ÷ 7 is a fraction

  Lee: 0 of 4
  1. 1: blank
  2. 11: blank

  Class of 4
  1. 1: 1 par, 1 over, 1 wrong, 1 blank
  2. 11: 0 par, 1 over, 2 wrong, 1 blank

  """

pub const mixed_line_ends = """
  The Broken Calculator
  Working keys: 7 ÷ =
  Display: 0 to 99

  Ada: 2 of 4
  1. 1: par
  2. 11: blank

  Ben: 0 of 4
  1. 1: blank
  2. 11: blank

  Cy: 4 of 4
  1. 1: par
  2. 11: par

  Class of 3
  1. 1: 2 par, 0 over, 0 wrong, 1 blank
  2. 11: 1 par, 0 over, 0 wrong, 2 blank

  """

pub const quoted_cells = """
  The Broken Calculator
  Working keys: 7 ÷ =
  Display: 0 to 99

  Ng, Zoë: 4 of 4
  1. 1: par
  2. 11: par

  Ada Lee: 0 of 4
  1. 1: press 2: , is not a key
  2. 11: blank

  Class of 2
  1. 1: 1 par, 0 over, 1 wrong, 0 blank
  2. 11: 1 par, 0 over, 0 wrong, 1 blank

  """

pub const chosen_90 = """
  The Broken Calculator
  Working keys: 9 − =
  Display: 0 to 999

  1. Make 90, par 5 (overshoots to 99)
     press      9    9    −    9    =
     display    9   99   99    9   90

  To make it again: --keys 9- --digits 3 --count 1 --max-par 10 --seed 1 --target 90

  """
