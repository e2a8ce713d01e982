# The Broken Calculator

Makes puzzles about reaching a number on a calculator with only a few working keys.
