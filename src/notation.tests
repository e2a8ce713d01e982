// Each key as it's printed, and then the other ways that people write it.
const spellings: List<Text> =
  ["+", "−-\u{2013}", "×xX*", "÷/", "="] + "0123456789".char_list().map(digit => "{digit}")

test "every character is the key that it spells, or else is no key" {
  for code in 0..=0x10ffff {
    letter = Char.of(u32(code)) else continue
    spelled = spellings.first_where(ways => ways.contains("{letter}"))
    expect read_button(letter)?.label() == spelled.map(ways => "{ways.char_list()[0]}")
  }
}
