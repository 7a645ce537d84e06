// Finds the words in a text.

import unicode
import ./combining { is_combining_mark }

// A character is in a word that may go on, is the last of its word, or is in no word.
pub type Place = inside | last | outside

// `previous` is the last character of the word that `c` would continue, or none if it would start
// one.
pub fn place_of(c: Char, previous: Char?) -> Place {
  // A combining mark goes with what it sits on. In a word it has to count, or the word could be
  // given a tone mark in front of one that it already has. But many emoji end in one too.
  if is_combining_mark(c) {
    base = previous else return :outside

    // A keycap ends its word, with or without a selector. It has to be in that word, or its digit
    // could be taken for a key.
    ends_keycap = c == keycap and (base is '0'..='9' or base == emoji_selector)
    return if ends_keycap { :last } else { :inside }
  }

  // Digits count even where they aren't keys, so that the "af" of a code such as 3af9 is left
  // alone. Unicode files one emoji, ℹ, as a letter.
  if unicode.is_digit(c) or (unicode.is_letter(c) and c != 'ℹ') { :inside } else { :outside }
}

const emoji_selector = '\u{fe0f}'
const keycap = '\u{20e3}'

// Replaces each word, and keeps what's between them.
pub fn replace_words<E>(text: Str, replacement: fn(Str) -> Text fails E) -> Text fails E {
  var output = ""
  add_replaced(edit output, text, replacement)
  output
}

// The same, but adds the result to the output.
pub fn add_replaced<E>(edit output: Text, text: Str, replacement: fn(Str) -> Text fails E) fails E {
  var start = 0
  var previous: Char? = none
  for (at, c) in unicode.char_indices(text) {
    after = at + c.utf8_size()
    match place_of(c, previous) {
      :inside => {
        previous = c
        continue
      }
      :last => output.add(replacement(text[start..after]))
      :outside => {
        if start < at { output.add(replacement(text[start..at])) }
        output.push_char(c)
      }
    }

    start = after
    previous = none
  }

  if start < text.size { output.add(replacement(text[start..])) }
}

// Returns what's before the first word, that word, and what's after it.
pub fn first_word(text: Str) -> (Str, Str, Str)? {
  (gap, rest) = unicode.split_prefix_where(text, c => place_of(c, none) == :outside)
  if rest.is_empty() { return none }

  var end = 0
  var previous: Char? = none
  for c in rest.chars {
    place = place_of(c, previous)
    if place != :outside { end += c.utf8_size() }
    if place != :inside { break }
    previous = c
  }

  (gap, rest[..end], rest[end..])
}

// This lets a claim about a Text speak of the characters that it was made from.
pub proof fn chars_come_back(chars: [Char]) { claim Text.from_chars(chars).char_list() == chars }
