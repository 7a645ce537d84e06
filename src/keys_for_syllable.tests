// The search has to try every plain key. Each word here can't be typed without one of them.

import ./keyboard { Keyboard }
import ./letters { Tone, is_vowel }
import ./syllable
import ./tables { Ending, Onset, Vowels }

// The marks are on eight digits in a row, from the acute's. The first key for đ is a digit, which
// has no capital, so the usual keys can't type Đ.
fn digit_scheme(acute: Int) -> Scheme {
  digits = "0123456789".repeat(2)[acute..].char_list()
  Scheme.new(
    tones: List.filled_by(5, at => (digits[at], Tone.all[at + 1])),
    shapes: "âêô".char_list().map(c => (digits[5], c)) + "ăơư".char_list().map(c => (digits[6], c)),
    shortcuts: [(digits[7], 'đ'), ('z', 'đ')],
  )
}

fn check_is_found(word: Str, keys: Str, keyboard: Keyboard) {
  expect keyboard.keystrokes(word) == keys

  // If the usual keys would do, this word has stopped testing the search.
  goal = syllable.read(word.char_list()) else panic("not a syllable")
  usual = usual_keys(goal, keyboard.scheme, keyboard.tables)
  expect keyboard.compose(Text.from_chars(usual)) != word
}

test "the search tries each digit" {
  digit = each(0..=9)
  check_is_found("Đá", "Za{digit}", Keyboard { scheme: digit_scheme(digit), convention: :modern })
}

test "the search tries each letter, in either case" {
  letter = Char(u8(each(0..26)) + each(u8('a'), u8('A')))
  (onset, vowels) = if is_vowel(letter) { ("Đ", "{letter}") } else { ("Đ{letter}", "a") }
  tables = Tables.new(
    [Onset { letters: onset }],
    [Vowels { letters: vowels, endings: [""] }],
    [Ending { letters: "" }],
  )

  keyboard = Keyboard { scheme: digit_scheme(1), convention: :modern, tables }
  check_is_found(onset + vowels, onset.replace("Đ", "Z") + vowels, keyboard)
}
