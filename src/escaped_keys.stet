// Turns any text into keystrokes, with the help of an escape key.

import ./combining { compose_letters }
import ./cutting { cut_keys }
import ./keyboard { Keyboard }
import ./normalizing { normalize_word }
import ./words { first_word }

pub fn keystrokes(text: Str, escape: Char, keyboard: Keyboard) -> Text {
  doubled = compose_letters(text).replace("{escape}", "{escape}{escape}")
  var output = "", is_keeping = false
  var rest: Str = doubled
  while first_word(rest) is some((gap, word, after)) {
    output.add(gap)
    if gap.chars.any(c => c.is_space()) { is_keeping = false }

    chars = word.char_list()
    keys = keys_before(after, chars, escape, keyboard)

    // A word that's its own keys comes out the same either way.
    should_keep = keys is none or (is_keeping and keys == chars)
    if should_keep != is_keeping { output.push_char(escape) }
    is_keeping = should_keep

    output.add(
      Text.from_chars(keys else normalize_word(chars, keyboard.convention, keyboard.tables))
    )
    rest = after
  }

  output + rest
}

// Returns keys that type a word when it isn't kept, and comes just before this text.
fn keys_before(next: Str, word: [Char], escape: Char, keyboard: Keyboard) -> List<Char>? {
  // An escape at the word's end would pair up with one that came next.
  if cut_keys(word, escape, keyboard) is some(keys)
      and not (keys.last() == escape and next.starts_with("{escape}")) {
    return keys
  }

  keyboard.keys_for(word)
}
