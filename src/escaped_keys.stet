// Turns any text into keystrokes, with the help of an escape key.

import ./addresses { stretches }
import ./cutting { cut_keys }
import ./keyboard { Keyboard }
import ./keys_for_word { KeyFinder }
import ./normalizing { normalize_word }
import ./words { first_word }

pub fn keystrokes(text: Str, escape: Char, keyboard: Keyboard) -> Text {
  var output = "", is_keeping = false, finder = KeyFinder.new(keyboard)

  // Addresses are found first, since doubling a / could make a :// that the text doesn't have.
  for stretch in stretches(text) {
    doubled = stretch.text.replace("{escape}", "{escape}{escape}")
    var rest: Str = doubled
    while first_word(rest) is some((gap, word, after)) {
      output.add(gap)
      if has_space(gap) { is_keeping = false }

      chars = word.char_list()
      keys = keys_before(after, chars, stretch.is_address, escape, edit finder)

      // A word that's its own keys comes out the same either way.
      should_keep = keys is none or (is_keeping and keys == chars)
      if should_keep != is_keeping { output.push_char(escape) }
      is_keeping = should_keep

      output.add(Text.from_chars(keys else kept(chars, stretch.is_address, keyboard)))
      rest = after
    }

    output.add(rest)
    if has_space(rest) { is_keeping = false }
  }

  output
}

fn has_space(gap: Str) -> Bool { gap.chars.any(c => c.is_space()) }

fn kept(word: [Char], is_in_address: Bool, keyboard: Keyboard) -> List<Char> {
  if is_in_address { word } else { normalize_word(word, keyboard.convention, keyboard.tables) }
}

// Returns keys that type a word when it isn't kept, and comes just before this text.
fn keys_before(
  next: Str,
  word: [Char],
  is_in_address: Bool,
  escape: Char,
  edit finder: KeyFinder,
) -> List<Char>? {
  // An escape at the word's end would pair up with one that came next.
  if cut_keys(word, escape, edit finder) is some(keys)
      and not (keys.last() == escape and next.starts_with("{escape}")) {
    return keys
  }

  finder.word_keys(word, is_in_address)
}
