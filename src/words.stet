// Finds the words in a text.

import unicode
import ./combining { is_combining_mark }

// A character is in a word that may go on, is the last of its word, or is in no word.
pub type Place = inside | last | outside

// `previous` is the last character of the word that `c` would continue, or none if it would start
// one.
pub fn place_of(c: Char, previous: Char?) -> Place {
  // A combining mark goes with what it sits on. In a word it has to count, or the word could be
  // given a tone mark in front of one that it already has. But many emoji end in one too.
  if is_combining_mark(c) {
    base = previous else return :outside

    // A keycap ends its word, with or without a selector. It has to be in that word, or its digit
    // could be taken for a key.
    ends_keycap = c == keycap and (base is '0'..='9' or base == emoji_selector)
    return if ends_keycap { :last } else { :inside }
  }

  // Digits count even where they aren't keys, so that the "af" of a code such as 3af9 is left
  // alone. Unicode files one emoji, ℹ, as a letter.
  if unicode.is_digit(c) or (unicode.is_letter(c) and c != 'ℹ') { :inside } else { :outside }
}

const emoji_selector = '\u{fe0f}'
const keycap = '\u{20e3}'

// A word and the rest of the text after it, or one character that's in no word.
pub type Token = word(Str, Str) | gap(Char)

// Visits all of a text's tokens, in order.
pub fn walk<E>(text: Str, visit: fn(Token) fails E) fails E {
  var start = 0
  var previous: Char? = none
  for (at, c) in unicode.char_indices(text) {
    after = at + c.utf8_size()
    match place_of(c, previous) {
      :inside => {
        previous = c
        continue
      }
      :last => visit(:word(text[start..after], text[after..]))
      :outside => {
        if start < at { visit(:word(text[start..at], text[at..])) }
        visit(:gap(c))
      }
    }

    start = after
    previous = none
  }

  if start < text.size { visit(:word(text[start..], "")) }
}

// Adds the text to the output, with each word replaced and what's between them kept.
pub fn add_replaced<E>(edit output: Text, text: Str, replacement: fn(Str) -> Text fails E) fails E {
  walk(text, token => match token {
    :word(word, _) => output.add(replacement(word))
    :gap(c) => output.push_char(c)
  })
}
