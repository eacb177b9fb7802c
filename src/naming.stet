// The rules for names: which are the same, and which a formula can use without brackets.

import unicode
import ./scanning { is_word_char }

// The position of each column and each of the caller's functions, by its name's `key`.
pub data Names { columns: Map<Text, Size>, functions: Map<Text, Size> }

// Names are the same whatever their case, their outer spaces and how their accents were typed.
pub fn key(name: Str) -> Text { unicode.name_key(name) }

// What a word is in a formula.
pub type WordKind = name | truth(Bool) | operator

// This lists the keywords. `where` isn't one, since a column may have that name.
table kind_of_key(key: Str) -> WordKind {
  "true"                 => :truth(true)
  "false"                => :truth(false)
  "and" or "or" or "not" => :operator
  else                   => :name
}

pub fn kind_of(word: Str) -> WordKind { kind_of_key(key(word)) }

// Whether a formula can use this name without brackets.
pub fn is_plain_name(name: Str) -> Bool {
  name.get(0) is some(first)
    and not first.is_digit()
    and name.chars.all(is_word_char)
    and kind_of(name) == :name
}
