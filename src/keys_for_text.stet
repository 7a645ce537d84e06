// Turns a whole text into keystrokes.

import ./addresses { composed_stretches }
import ./keyboard { Keyboard }
import ./keys_for_cut_word { cut_keys }
import ./keys_for_word { KeyFinder, WordKeys }
import ./words { add_replaced, walk }

// The caller says what becomes of an untypable word. With an escape key, there are none.
pub fn keystrokes<E>(text: Str, keyboard: Keyboard, if_untypable: fn(Str) -> Text fails E) -> Text
    fails E {
  claim keyboard.scheme.escape_key() is none or succeeds

  if keyboard.scheme.escape_key() is some(escape) { return with_escapes(text, escape, keyboard) }

  var output = "", finder = KeyFinder.new(keyboard)
  output.reserve(text.size)
  for stretch in composed_stretches(text) {
    add_replaced(edit output, stretch.text, word => {
      match finder.word_keys(word.char_list(), stretch.is_address) {
        :typed_by(keys) => Text.from_chars(keys)
        :untypable(_) => if_untypable(word)
      }
    })
  }

  output
}

fn with_escapes(text: Str, escape: Char, keyboard: Keyboard) -> Text {
  var writer = EscapeWriter { escape, finder: KeyFinder.new(keyboard) }
  for stretch in composed_stretches(text) {
    walk(stretch.text, token => match token {
      :word(word, after) => writer.add_word(word.char_list(), after, stretch.is_address)
      :gap(c) => writer.add_gap(c)
    })
  }

  writer.output
}

// Writes keys, and follows whether typing them so far would leave the keyboard keeping.
type EscapeWriter { escape: Char, finder: KeyFinder, output: Text = "", is_keeping: Bool = false }

fn EscapeWriter.add_gap(edit self, c: Char) {
  @output.push_char(c)
  if c == @escape { @output.push_char(c) }
  if @is_keeping and c.is_space() { @is_keeping = false }
}

fn EscapeWriter.add_word(edit self, word: [Char], after: Str, is_in_address: Bool) {
  (keys, should_keep) = match take @word_keys(word, after, is_in_address) {
    // A word that's its own keys comes out the same either way.
    :typed_by(keys) => (keys, @is_keeping and keys == word)
    :untypable(goal) => (goal, true)
  }

  if should_keep != @is_keeping { @output.push_char(@escape) }
  @is_keeping = should_keep
  @output.add(Text.from_chars(keys))
}

fn EscapeWriter.word_keys(edit self, word: [Char], after: Str, is_in_address: Bool) -> WordKeys {
  // An escape at the word's end would pair up with one that came next.
  if cut_keys(word, @escape, edit @finder) is some(keys)
      and not (keys.last() == @escape and after.starts_with("{@escape}")) {
    return :typed_by(keys)
  }

  @finder.word_keys(word, is_in_address)
}
