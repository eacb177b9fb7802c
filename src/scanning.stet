// The pieces that a formula is made of: words, numerals and quotations.

import scan
import unicode
import ./number { Number }
import ./syntax { Span }

pub fn is_word_char(c: Char) -> Bool {
  c == '_'
    or unicode.is_letter(c)
    or unicode.is_digit(c)
    or unicode.category(c).label.starts_with("M")
}

pub const numeral_chars = ascii_set("0123456789.")

// A run of digits and points. It has no `value` if it isn't a number, like 1.2.3, or is too long.
pub data Numeral { digits: Str, span: Span, value: Number? }

pub inline fn eat_numeral(edit input: scan.Scanner) -> Numeral? {
  start = input.offset()
  digits = input.eat_while(numeral_chars)
  if digits.is_empty() { return none }
  Numeral { digits, span: Span { start, end: input.offset() }, value: Number.read(digits) }
}

// Skips what's in the quotes or brackets that come next.
pub fn skip_quotation(edit input: scan.Scanner) {
  closing: Ascii = if input.next() == '"' { '"' } else { ']' }
  loop {
    _ = input.eat_until(closing)
    _ = input.next()

    // Two closing marks together stand for one that's part of the text.
    if input.peek_byte() != closing { return }
    _ = input.next()
  }
}
