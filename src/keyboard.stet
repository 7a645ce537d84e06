// Turns keystrokes into text.

import ./drafts
import ./scheme { Scheme }
import ./standard { standard_tables }
import ./syllable { Convention, Syllable }
import ./tables { Tables }
import ./words { replace_words }

pub data Keyboard { scheme: Scheme, convention: Convention, tables: Tables = standard_tables }

// Converts each word whose keys form a valid syllable. All else comes out exactly as it was typed.
pub fn Keyboard.compose(self, keys: Str) -> Text {
  replace_words(keys, word => Text.from_chars(@compose_word(word.char_list())))
}

internal fn Keyboard.compose_word(self, keys: [Char]) -> List<Char> {
  found = @syllable_for(keys) else return keys
  found.write(@convention)
}

fn Keyboard.syllable_for(self, keys: [Char]) -> Syllable? {
  draft = try drafts.from_keys(keys, @scheme, @tables)
  drafts.completions(draft).first_where(candidate => @tables.allows(candidate))
}
