// Keys as they're written on a command line, such as "37+x".
import ./calculator { Button }

pub fn read_button(letter: Char) -> Button? {
  match letter {
    '+' => :operator(:add)
    '-' | '−' => :operator(:subtract)
    'x' | 'X' | '*' | '×' => :operator(:multiply)
    '/' | '÷' => :operator(:divide)
    '=' => :equals
    else => :digit(try letter.to_digit(10))
  }
}
