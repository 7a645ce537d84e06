// Takes keys one at a time, as an input method does.

import ./drafts
import ./keyboard { Keyboard }
import ./words { is_in_word }

// Holds the keys of the word that's being typed.
pub type Composer { keyboard: Keyboard, keys: List<Char> }

pub fn Composer.new(take keyboard: Keyboard) -> Composer { Composer { keyboard, keys: [] } }

// Returns the text that this key makes final. That's empty until a key such as a space ends the
// word, and then it's the word followed by that key.
pub fn Composer.press(edit self, key: Char) -> Text {
  if is_in_word(key) {
    @keys.push(key)
    return ""
  }

  "{@finish()}{key}"
}

// Returns the unfinished word, to show at the cursor. It has its accents for as long as more keys
// could make it valid, so "vieet" shows as viêt, though it would be finished as vieet.
pub fn Composer.preview(self) -> Text {
  tables = @keyboard.tables
  draft = drafts.from_keys(@keys, @keyboard.scheme, tables) else return Text.from_chars(@keys)
  shown = drafts.completions(draft).first_where(each => tables.can_begin(each.letters)) else draft
  Text.from_chars(shown.write(@keyboard.convention))
}

// Takes back the last key, which may have been a mark. Returns false if the word has no keys, and
// it's then for the caller to delete from its own text.
pub fn Composer.backspace(edit self) -> Bool { @keys.pop() is not none }

// Ends the word, and returns its final text. Call this when the input ends or the cursor moves.
pub fn Composer.finish(edit self) -> Text {
  word = Text.from_chars(@keyboard.compose_word(@keys))
  @keys.clear()
  word
}
