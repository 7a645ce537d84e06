// Types keys that may have escapes among them.

import ./keyboard { Keyboard }
import ./typing_cut_words
import ./words { place_of }

// Whether more keys may still join a word or a piece.
pub type Stage = finished | unfinished

// The stage is that of the word or piece that the keys end in.
pub fn compose(keys: [Char], escape: Char, keyboard: Keyboard, stage: Stage) -> Text {
  var output = List<Char>(), is_keeping = false, at = 0

  // The word that's being read, with any escapes that cut it, and its last key that's no escape. A
  // kept word goes straight to the output.
  var word = List<Char>()
  var previous: Char? = none
  while keys.get(at) is some(key) {
    at += 1
    if key == escape {
      if keys.get(at) == escape {
        at += 1
      } else if previous is none and starts_word(keys[at..]) {
        is_keeping = not is_keeping
        continue
      } else if previous is not none and not is_keeping {
        word.push(key)
        continue
      }
    }

    // An escape that gets this far is ordinary punctuation.
    place = place_of(key, previous)
    previous = if place == :inside { key } else { none }
    is_in_word = place != :outside and not is_keeping
    if is_in_word { word.push(key) }
    if place != :inside and not word.is_empty() {
      output.append(convert(word, escape, keyboard, :finished))
      word.clear()
    }

    if not is_in_word { output.push(key) }
    if key.is_space() { is_keeping = false }
  }

  Text.from_chars(output + convert(word, escape, keyboard, stage))
}

fn convert(word: [Char], escape: Char, keyboard: Keyboard, stage: Stage) -> List<Char> {
  if word.has(escape) {
    return typing_cut_words.compose_cut_word(word, escape, keyboard, stage)
  }

  match stage {
    :finished => keyboard.compose_unless_listed(word)
    :unfinished => keyboard.preview_unless_listed(word)
  }
}

fn starts_word(keys: [Char]) -> Bool {
  keys.first() is some(key) and place_of(key, none) == :inside
}
