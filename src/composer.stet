// Takes keys one at a time, as an input method does.

import ./key_rules { show_as, type_out }
import ./keyboard { Keyboard }
import ./syllable { Syllable, has_at_most_one_mark, is_written }
import ./words { place_of }

// Holds the keys of the word that's being typed.
pub type Composer { keyboard: Keyboard, keys: List<Char> }
  claim every at in 0..@keys.size { place_of(@keys[at], @keys.get(at - 1)) == :inside }
  claim every pub method { identical(@keyboard, old @keyboard) }

pub fn Composer.new(take keyboard: Keyboard) -> Composer {
  claim identical(result.keyboard, keyboard) and result.keys.is_empty()

  Composer { keyboard, keys: [] }
}

// Returns the text that this key makes final. That's empty until a key such as a space ends the
// word, and then it's the word followed by that key.
pub fn Composer.press(edit self, key: Char) -> Text {
  claim match place_of(key, (old @keys).last()) {
    :inside => @keys == old @keys + [key] and result.is_empty()
    :last =>
      @keys.is_empty() and result == Text.from_chars(@keyboard.compose_word(old @keys + [key]))
    :outside =>
      @keys.is_empty() and result == "{Text.from_chars(@keyboard.compose_word(old @keys))}{key}"
  }

  match place_of(key, @keys.last()) {
    :inside => {
      @keys.push(key)
      ""
    }
    :last => {
      word = Text.from_chars(@keyboard.compose_word(copy @keys + [key]))
      @keys.clear()
      word
    }
    :outside => "{@finish()}{key}"
  }
}

// Returns the unfinished word, to show at the cursor. It has its accents for as long as more
// letters and marks could make it valid, so "vieet" shows as viêt, though it would be finished as
// vieet.
pub fn Composer.preview(self) -> Text {
  spec word = result.char_list()
  spec scheme = @keyboard.scheme
  spec tables = @keyboard.tables
  claim word == @keys or has_at_most_one_mark(word)

  // Keys that begin a syllable show it, with its mark in place. Any others are shown as typed.
  claim every shown: Syllable {
    if show_as(@keys, shown, scheme, tables) { is_written(word, shown, @keyboard.convention) }
  }

  claim word == @keys or any shown: Syllable { show_as(@keys, shown, scheme, tables) }

  // A word that's already valid looks as it will when it's finished.
  claim if any typed: Syllable { type_out(@keys, typed, scheme, tables) } {
    word == @keyboard.compose_word(@keys)
  }

  chars = @keyboard.preview_word(@keys)
  proof words.chars_come_back(chars)
  Text.from_chars(chars)
}

// Takes back the last key, which may have been a mark. Returns false if the word has no keys, and
// it's then for the caller to delete from its own text.
pub fn Composer.backspace(edit self) -> Bool {
  claim result == ((old @keys).size > 0)
  claim @keys == (old @keys)[..max(0, (old @keys).size - 1)]

  @keys.pop() is not none
}

// Ends the word, and returns its final text. Call this when the input ends or the cursor moves.
pub fn Composer.finish(edit self) -> Text {
  claim result == Text.from_chars(@keyboard.compose_word(old @keys)) and @keys.is_empty()

  word = Text.from_chars(@keyboard.compose_word(@keys))
  @keys.clear()
  word
}
