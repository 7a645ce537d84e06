// Turns any text into keystrokes, with the help of an escape key.

import ./combining { compose_letters }
import ./keyboard { Keyboard }
import ./normalizing { normalize_word }
import ./words { first_word }

pub fn keystrokes(text: Str, escape: Char, keyboard: Keyboard) -> Text {
  doubled = compose_letters(text).replace("{escape}", "{escape}{escape}")
  var output = "", is_keeping = false
  var rest: Str = doubled
  while first_word(rest) is some((gap, word, after)) {
    output.add(gap)
    if gap.chars.any(c => c.is_space()) { is_keeping = false }

    chars = word.char_list()
    keys = keyboard.keys_for(chars)

    // A word that's its own keys comes out the same either way.
    should_keep = keys is none or (is_keeping and keys == chars)
    if should_keep != is_keeping { output.push_char(escape) }
    is_keeping = should_keep

    output.add(
      Text.from_chars(keys else normalize_word(chars, keyboard.convention, keyboard.tables))
    )
    rest = after
  }

  output + rest
}
