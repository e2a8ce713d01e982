// What some whole commands print, as their owner gave it. main.tests has the commands.

pub const chosen_90 = """
  The Broken Calculator
  Working keys: 9 − =
  Display: 0 to 999

  1. Make 90, par 5 (overshoots to 99)
     press      9    9    −    9    =
     display    9   99   99    9   90

  To make it again: --keys 9- --digits 3 --count 1 --max-par 10 --seed 1 --target 90

  """
