// The pieces that a formula is made of: words, numerals and quotations.

import scan
import unicode

pub fn is_word_char(c: Char) -> Bool {
  c == '_'
    or unicode.is_letter(c)
    or unicode.is_digit(c)
    or unicode.category(c).label.starts_with("M")
}

// Skips what's in the quotes or brackets that come next.
pub fn skip_quotation(edit input: scan.Scanner) {
  closing: Ascii = if input.next() == '"' { '"' } else { ']' }
  loop {
    _ = input.eat_until(closing)
    _ = input.next()

    // Two closing marks together stand for one that's part of the text.
    if input.peek_byte() != closing { return }
    _ = input.next()
  }
}
