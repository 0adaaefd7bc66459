// Tells text that shows something from text that only looks empty.
import unicode

pub fn is_visible(text: Str) -> Bool { text.chars.any(c => leaves_a_mark(c)) }

// Unicode counts this as a symbol, though it has no dots.
const blank_braille = '\u{2800}'

fn leaves_a_mark(c: Char) -> Bool {
  unicode.is_printable(c)
    and not unicode.is_default_ignorable(c)
    and c != ' '
    and c != blank_braille
}

test "one mark in any script is enough" {
  expect is_visible(each("dust", "7", "?", "λ/4", "灰", "\u{200f}אבק", " \u{feff}x\n"))
}

test "no space, control or formatting character is" {
  expect not is_visible("")
  for code in 0..=0xf_ffff {
    c = Char.of(u32(code)) else continue
    if c.is_space() or unicode.category(c) is :control | :format { expect not is_visible("{c}") }
  }
}
