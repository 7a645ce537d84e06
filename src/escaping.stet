// Types keys that may have escapes among them.

import ./keyboard { Keyboard }
import ./pieces
import ./words { place_of }

// A key that keeps a word as it's typed, or cuts it into pieces that are converted separately.
pub type EscapeKey { pub readonly key: Char }
  claim can_be_escape(@key)

// A character that was refused as an escape key.
pub data BadEscapeKey { key: Char }

BadEscapeKey is Shown {
  fn text(self) -> Text {
    "the escape key '{@key}' has to be an ASCII character from ! to ~, and no letter or digit"
  }
}

pub fn EscapeKey.new(key: Char) -> EscapeKey fails BadEscapeKey {
  claim if can_be_escape(key) { succeeds and result.key == key } else { fails }

  if key is not '!'..='~' or key is 'a'..='z' | 'A'..='Z' | '0'..='9' { fail BadEscapeKey { key } }
  EscapeKey { key }
}

spec fn can_be_escape(c: Char) -> Bool { c is '!'..='/' | ':'..='@' | '['..='`' | '{'..='~' }

// Whether more keys may still join a word or a piece.
pub type Stage = finished | unfinished

// The stage is that of the word or piece that the keys end in.
pub fn compose(keys: [Char], escape: Char, keyboard: Keyboard, stage: Stage) -> Text {
  var output = List<Char>(), is_keeping = false, at = 0

  // The word that's being read, with any escapes that cut it, and its last key that's no escape. A
  // kept word goes straight to the output.
  var word = List<Char>()
  var previous: Char? = none
  while keys.get(at) is some(key) {
    at += 1
    if key == escape {
      if keys.get(at) == escape {
        at += 1
      } else if previous is none and starts_word(keys[at..]) {
        is_keeping = not is_keeping
        continue
      } else if previous is not none and not is_keeping {
        word.push(key)
        continue
      }
    }

    // An escape that gets this far is ordinary punctuation.
    place = place_of(key, previous)
    previous = if place == :inside { key } else { none }
    is_in_word = place != :outside and not is_keeping
    if is_in_word { word.push(key) }
    if place != :inside and not word.is_empty() {
      output.append(convert(word, escape, keyboard, :finished))
      word.clear()
    }

    if not is_in_word { output.push(key) }
    if key.is_space() { is_keeping = false }
  }

  Text.from_chars(output + convert(word, escape, keyboard, stage))
}

fn convert(word: [Char], escape: Char, keyboard: Keyboard, stage: Stage) -> List<Char> {
  if word.has(escape) {
    return pieces.compose_cut_word(word, escape, keyboard, stage)
  }

  match stage {
    :finished => keyboard.compose_word(word)
    :unfinished => keyboard.preview_word(word)
  }
}

fn starts_word(keys: [Char]) -> Bool {
  keys.first() is some(key) and place_of(key, none) == :inside
}
