// Joins Vietnamese letters to their combining marks.

import unicode
import ./letters { Letter, without_tone }

pub fn is_combining_mark(c: Char) -> Bool {
  // No mark comes before U+0300, so most letters need no lookup.
  c >= '\u{300}' and unicode.category(c) is :nonspacing_mark | :spacing_mark | :enclosing_mark
}

// Composes (NFC) each Vietnamese letter with the combining marks that follow it, and keeps all
// else. Composing the whole text would change other characters, such as the ohm sign into an omega.
pub fn compose_letters(text: Str) -> Text {
  var output = "", rest = text
  while find_letter_with_marks(rest) is some((letter, marks_at)) {
    (marks, after) = unicode.split_prefix_where(rest[marks_at..], c => is_combining_mark(c))
    output.add(rest[..marks_at - letter.utf8_size()])
    if joined(letter, marks) is some(whole) {
      output.push_char(whole)
    } else {
      output.add(unicode.nfc("{letter}{marks}"))
    }

    rest = after
  }

  output.add(rest)
  output
}

// Returns the first Vietnamese letter that a combining mark follows, and that mark's offset.
fn find_letter_with_marks(text: Str) -> (Char, Int)? {
  var previous: Char? = none
  for (at, c) in unicode.char_indices(text) {
    if is_combining_mark(c) and previous is some(letter) and is_vietnamese(letter) {
      return (letter, at)
    }

    previous = c
  }

  none
}

fn is_vietnamese(c: Char) -> Bool { Letter.of(without_tone(c)) is not none }

// Usually each mark in turn joins the letter, which gives what NFC would without building a text.
fn joined(letter: Char, marks: Str) -> Char? {
  var whole = letter
  for mark in marks.chars { whole = try unicode.compose_chars(whole, mark) }
  whole
}
