// Moves the tone marks of existing text.

import unicode
import ./syllable { Convention }
import ./tables { Tables }
import ./words { replace_words }

pub fn normalize(text: Str, convention: Convention, tables: Tables) -> Text {
  replace_words(unicode.nfc(text), word => {
    Text.from_chars(normalize_word(word.char_list(), convention, tables))
  })
}

pub fn normalize_word(word: [Char], convention: Convention, tables: Tables) -> List<Char> {
  found = tables.recognize(word) else return word
  found.write(convention)
}
