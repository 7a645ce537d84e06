// Turns a whole text into keystrokes.

import ./addresses { stretches }
import ./cutting { cut_keys }
import ./keyboard { Keyboard }
import ./keys_for_word { KeyFinder, WordKeys }
import ./words { first_word }

// The caller says what becomes of an untypable word. With an escape key, there are none.
pub fn keystrokes<E>(text: Str, keyboard: Keyboard, if_untypable: fn(Str) -> Text fails E) -> Text
    fails E {
  claim keyboard.scheme.escape_key() is none or succeeds

  if keyboard.scheme.escape_key() is some(escape) { return with_escapes(text, escape, keyboard) }

  var finder = KeyFinder.new(keyboard)
  addresses.replace_words(text, (word, is_in_address) => {
    match finder.word_keys(word.char_list(), is_in_address) {
      :typed_by(keys) => Text.from_chars(keys)
      :untypable(_) => if_untypable(word)
    }
  })
}

fn with_escapes(text: Str, escape: Char, keyboard: Keyboard) -> Text {
  var output = "", is_keeping = false, finder = KeyFinder.new(keyboard)

  // Addresses are found first, since doubling a / could make a :// that the text doesn't have.
  for stretch in stretches(text) {
    doubled = stretch.text.replace("{escape}", "{escape}{escape}")
    var rest: Str = doubled
    while first_word(rest) is some((gap, word, after)) {
      output.add(gap)
      if has_space(gap) { is_keeping = false }

      chars = word.char_list()
      found = keys_before(after, chars, stretch.is_address, escape, edit finder)
      (keys, should_keep) = match take found {
        // A word that's its own keys comes out the same either way.
        :typed_by(keys) => (keys, is_keeping and keys == chars)
        :untypable(goal) => (goal, true)
      }

      if should_keep != is_keeping { output.push_char(escape) }
      is_keeping = should_keep

      output.add(Text.from_chars(keys))
      rest = after
    }

    output.add(rest)
    if has_space(rest) { is_keeping = false }
  }

  output
}

fn has_space(gap: Str) -> Bool { gap.chars.any(c => c.is_space()) }

// Finds the keys of a word that comes just before this text, cutting it if it can be cut.
fn keys_before(
  next: Str,
  word: [Char],
  is_in_address: Bool,
  escape: Char,
  edit finder: KeyFinder,
) -> WordKeys {
  // An escape at the word's end would pair up with one that came next.
  if cut_keys(word, escape, edit finder) is some(keys)
      and not (keys.last() == escape and next.starts_with("{escape}")) {
    return :typed_by(keys)
  }

  finder.word_keys(word, is_in_address)
}
