// Finds the words in a text.

import unicode
import ./combining { is_combining_mark }

// Whether a character is part of a word. `previous` is the last character of the word that it would
// continue, or none if it would start one.
pub fn is_in_word(c: Char, previous: Char?) -> Bool {
  // A combining mark goes with what it sits on. In a word it has to count, or the word could be
  // given a tone mark in front of one that it already has. But many emoji end in one too, and the
  // keycap that makes an emoji of a digit ends its word.
  if is_combining_mark(c) {
    return previous is not none and not (previous == emoji_selector and c == keycap)
  }

  // Digits count even where they aren't keys, so that the "af" of a code such as 3af9 is left
  // alone. Unicode files one emoji, ℹ, as a letter.
  unicode.is_digit(c) or (unicode.is_letter(c) and c != 'ℹ')
}

const emoji_selector = '\u{fe0f}'
const keycap = '\u{20e3}'

// Replaces each word, and keeps what's between them.
pub fn replace_words<E>(text: Str, replacement: fn(Str) -> Text fails E) -> Text fails E {
  var output = "", start = 0
  var previous: Char? = none
  for (at, c) in unicode.char_indices(text) {
    if is_in_word(c, previous) {
      previous = c
      continue
    }

    if start < at { output.add(replacement(text[start..at])) }
    output.push_char(c)
    start = at + c.utf8_size()
    previous = none
  }

  if start < text.size { output.add(replacement(text[start..])) }
  output
}

// This lets a claim about a Text speak of the characters that it was made from.
pub proof fn chars_come_back(chars: [Char]) { claim Text.from_chars(chars).char_list() == chars }
