// The keyboard's public calls, and how it types and previews one word. Escapes are typed by the
// typing_ modules, and keystrokes are found by the keys_for_ modules.

import ./drafts
import ./harms { has_letters_of, has_tone_of }
import ./key_rules { show_as, type_out }
import ./keys_for_text
import ./scheme { Scheme }
import ./standard { standard_tables }
import ./syllable { Convention, Syllable, has_at_most_one_mark, is_written }
import ./tables { Tables }
import ./typing_escapes
import ./words { add_replaced }

pub data Keyboard { scheme: Scheme, convention: Convention, tables: Tables = standard_tables }

// A word that the keyboard would turn into another, as Telex turns "as" into "á", or a syllable
// that no ASCII keys type.
pub data Untypable { word: Text }

Untypable is Shown {
  fn text(self) -> Text { "\"{@word}\" can't be typed with this key scheme" }
}

// Converts each word whose keys form a valid syllable, and aren't a listed word. All else comes out
// exactly as it was typed, unless it has an escape.
pub fn Keyboard.compose(self, keys: Str) -> Text {
  if @scheme.escape_key() is some(escape) {
    return typing_escapes.compose(keys.char_list(), escape, self, :finished)
  }

  var output = ""
  add_replaced(edit output, keys, word => Text.from_chars(@compose_unless_listed(word.char_list())))
  output
}

// Returns keys that compose to this text, as normalized for the keyboard's convention. With no
// escape key, a word that isn't a valid syllable is its own keys, so it keeps any accents. With
// one, this never fails. A listed word is always its own keys, and an address comes back exactly.
pub fn Keyboard.keystrokes(self, text: Str) -> Text fails Untypable {
  claim @scheme.escape_key() is none or succeeds

  keys_for_text.keystrokes(text, self, word => fail Untypable { word })
}

// Like keystrokes, but leaves an untypable word as it is, though typing it gives something else.
pub fn Keyboard.keystrokes_lossy(self, text: Str) -> Text {
  keys_for_text.keystrokes(text, self, word => word)
}

// Converts a whole word.
internal fn Keyboard.compose_unless_listed(self, keys: [Char]) -> List<Char> {
  claim result
    == if @scheme.foreign_words().has(keys) { keys } else { @compose_ignoring_list(keys) }

  // Whatever is listed, no word gets a second mark, and nothing is lost or made up.
  claim result == keys or has_at_most_one_mark(result)
  claim has_letters_of(result, keys, @scheme) and has_tone_of(result, keys, @scheme)

  proof harms.keys_are_their_own_letters(keys, @scheme)
  if @scheme.foreign_words().has(keys) { keys } else { @compose_ignoring_list(keys) }
}

// Converts keys that the list has no say in, such as a piece of a cut word.
internal fn Keyboard.compose_ignoring_list(self, keys: [Char]) -> List<Char> {
  // Keys are only ever changed into a syllable that the tables allow, with at most one mark.
  claim result == keys or has_at_most_one_mark(result)
  claim result == keys or @tables.recognize(result) is not none

  // Keys that type a syllable give that syllable, with its mark in place. No others are changed.
  claim every typed: Syllable {
    if type_out(keys, typed, @scheme, @tables) { is_written(result, typed, @convention) }
  }

  claim result == keys or any typed: Syllable { type_out(keys, typed, @scheme, @tables) }

  // No letter is lost or made up, and nor is a tone made up.
  claim has_letters_of(result, keys, @scheme) and has_tone_of(result, keys, @scheme)

  proof harms.keys_are_their_own_letters(keys, @scheme)
  found = @syllable_for(keys) else return keys
  proof harms.word_keeps_to_keys(found.write(@convention), keys, found, @scheme, @tables)
  found.write(@convention)
}

internal fn Keyboard.syllable_for(self, keys: [Char]) -> Syllable? {
  claim every typed: Syllable { (result == typed) == type_out(keys, typed, @scheme, @tables) }

  draft = try drafts.from_keys(keys, @scheme, @tables)
  drafts.completions(draft).first_where(candidate => @tables.allows(candidate))
}

// Shows a whole word that isn't finished.
internal fn Keyboard.preview_unless_listed(self, keys: [Char]) -> List<Char> {
  if @scheme.foreign_words().has(keys) { keys } else { @preview_ignoring_list(keys) }
}

// Shows unfinished keys that the list has no say in.
internal fn Keyboard.preview_ignoring_list(self, keys: [Char]) -> List<Char> {
  found = @syllable_to_show(keys) else return keys
  found.write(@convention)
}

fn Keyboard.syllable_to_show(self, keys: [Char]) -> Syllable? {
  claim every shown: Syllable { (result == shown) == show_as(keys, shown, @scheme, @tables) }

  draft = try drafts.from_keys(keys, @scheme, @tables)
  candidates = drafts.completions(draft)
  candidates.first_where(each => @tables.allows(each))
    else candidates.first_where(each => @tables.can_begin(each.letters))
    else draft
}
