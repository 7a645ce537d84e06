// Takes keys one at a time, as an input method does.

import ./key_rules { show_as, type_out }
import ./keyboard { Keyboard }
import ./syllable { Syllable, has_at_most_one_mark, is_written }
import ./typing_escapes { Stage }
import ./words { place_of }

// Holds the keys that aren't final yet.
pub type Composer {
  keyboard: Keyboard,
  // The word that's being typed, up to any escape.
  keys: List<Char>,
  // The first escape and all the keys since, which are held until white space.
  held: List<Char>,
}
  claim every at in 0..@keys.size { place_of(@keys[at], @keys.get(at - 1)) == :inside }
  claim @held.is_empty() or @keyboard.scheme.escape_key() == @held[0]
  claim every pub method { identical(@keyboard, old @keyboard) }

pub fn Composer.new(take keyboard: Keyboard) -> Composer {
  claim identical(result.keyboard, keyboard) and result.keys.is_empty() and result.held.is_empty()

  Composer { keyboard, keys: [], held: [] }
}

// Returns the text that this key makes final. That's empty until a key such as a space ends the
// word, and then it's the word followed by that key. After an escape, only white space makes
// anything final.
pub fn Composer.press(edit self, key: Char) -> Text {
  spec has_escape = not (old @held).is_empty() or (old @keyboard).scheme.escape_key() == key
  claim if not has_escape {
    @held.is_empty() and match place_of(key, (old @keys).last()) {
      :inside => @keys == old @keys + [key] and result.is_empty()
      :last => @keys.is_empty()
        and result == Text.from_chars(@keyboard.compose_unless_listed(old @keys + [key]))
      :outside => @keys.is_empty()
        and result == "{Text.from_chars(@keyboard.compose_unless_listed(old @keys))}{key}"
    }
  }

  claim if has_escape and not key.is_space() {
    @keys == old @keys and @held == old @held + [key] and result.is_empty()
  }

  claim if has_escape and key.is_space() {
    @keys.is_empty() and @held.is_empty() and result == "{(old self).with_escapes(:finished)}{key}"
  }

  if not @held.is_empty() or @keyboard.scheme.escape_key() == key {
    if key.is_space() { return "{@finish()}{key}" }
    @held.push(key)
    return ""
  }

  match place_of(key, @keys.last()) {
    :inside => {
      @keys.push(key)
      ""
    }
    :last => {
      word = Text.from_chars(@keyboard.compose_unless_listed(copy @keys + [key]))
      @keys.clear()
      word
    }
    :outside => "{@finish()}{key}"
  }
}

// Returns the unfinished word, to show at the cursor. It has its accents for as long as more
// letters and marks could make it valid, so "vieet" shows as viêt, though it would be finished as
// vieet. A listed word shows as typed. After an escape, it's the escape's word and all that
// follows.
pub fn Composer.preview(self) -> Text {
  spec word = result.char_list()
  spec scheme = @keyboard.scheme
  spec tables = @keyboard.tables
  spec is_one_word = @held.is_empty()
  spec is_listed = scheme.foreign_words().has(@keys)
  claim is_one_word or result == @with_escapes(:unfinished)
  claim if is_one_word { word == @keys or has_at_most_one_mark(word) }

  // Keys that begin a syllable show it, with its mark in place, unless they're a listed word. Any
  // others are shown as typed.
  claim if is_one_word and is_listed { word == @keys }
  claim every shown: Syllable {
    if is_one_word and not is_listed and show_as(@keys, shown, scheme, tables) {
      is_written(word, shown, @keyboard.convention)
    }
  }

  claim if is_one_word {
    word == @keys or any shown: Syllable { show_as(@keys, shown, scheme, tables) }
  }

  // A word that's already valid looks as it will when it's finished.
  claim if is_one_word and any typed: Syllable { type_out(@keys, typed, scheme, tables) } {
    word == @keyboard.compose_unless_listed(@keys)
  }

  if not @held.is_empty() { return @with_escapes(:unfinished) }
  chars = @keyboard.preview_unless_listed(@keys)
  proof chars_come_back(chars)
  Text.from_chars(chars)
}

// Takes back the last key, which may have been a mark or an escape. Returns false if no key is
// unfinished, and it's then for the caller to delete from its own text.
pub fn Composer.backspace(edit self) -> Bool {
  spec before = old @keys + old @held
  claim result == (before.size > 0)
  claim @keys + @held == before[..max(0, before.size - 1)]
  claim @held == (old @held)[..max(0, (old @held).size - 1)]

  @held.pop() is not none or @keys.pop() is not none
}

// Ends the word and any keeping, and returns the final text. Call this when the input ends or the
// cursor moves.
pub fn Composer.finish(edit self) -> Text {
  claim @keys.is_empty() and @held.is_empty()
  claim if (old @held).is_empty() {
    result == Text.from_chars(@keyboard.compose_unless_listed(old @keys))
  } else {
    result == (old self).with_escapes(:finished)
  }

  text = if @held.is_empty() {
    Text.from_chars(@keyboard.compose_unless_listed(@keys))
  } else {
    @with_escapes(:finished)
  }

  @held.clear()
  @keys.clear()
  text
}

fn Composer.with_escapes(self, stage: Stage) -> Text {
  require not @held.is_empty()

  typing_escapes.compose(copy @keys + copy @held, @held[0], @keyboard, stage)
}

// This lets a claim about a Text speak of the characters that it was made from.
proof fn chars_come_back(chars: [Char]) { claim Text.from_chars(chars).char_list() == chars }
