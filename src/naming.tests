test "a plain name is a word that isn't a keyword, and doesn't begin with a digit" {
  expect is_plain_name(each("net_2", "where"))
  expect not is_plain_name(each("", "2x", "a b", "Not", "AND", "or", "True", "false"))
}

// The parser relies on this, since it takes a word that isn't empty for a name or a keyword.
test "no word has an empty key" {
  for code in 0..=0x10ffff {
    if Char.of(u32(code)) is some(c) and is_word_char(c) { expect not key("{c}").is_empty() }
  }
}
