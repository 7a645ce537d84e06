// Finds the words in a text.

import unicode

// Digits count even where they aren't keys, so that the "af" of a code such as 3af9 is left alone.
// So do combining marks, or a word could be given a tone mark in front of one that it already has.
pub fn is_in_word(c: Char) -> Bool {
  unicode.is_letter(c)
    or unicode.is_digit(c)
    or unicode.category(c) is :nonspacing_mark | :spacing_mark | :enclosing_mark
}

// Replaces each word, and keeps what's between them.
pub fn replace_words<E>(text: Str, replacement: fn(Str) -> Text fails E) -> Text fails E {
  var output = "", start = 0
  for (at, c) in unicode.char_indices(text) {
    if is_in_word(c) { continue }
    if start < at { output.add(replacement(text[start..at])) }
    output.push_char(c)
    start = at + c.utf8_size()
  }

  if start < text.size { output.add(replacement(text[start..])) }
  output
}

// This lets a claim about a Text speak of the characters that it was made from.
pub proof fn chars_come_back(chars: [Char]) { claim Text.from_chars(chars).char_list() == chars }
