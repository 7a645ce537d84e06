// The user's key scheme, which says what each extra letter or digit stands for.

import ./foreign_words { BadForeignWord, ForeignWords, can_be_listed, is_same_word, no_words }
import ./letters { Letter, Tone, has_shape, is_ascii_letter_or_digit, lower, without_shape }

pub type SchemeError =
  | bad_key(Char)
  | not_shaped(Char)
  | ambiguous_key(Char)
  | missing_tone(Tone)
  | missing_letter(Char)

SchemeError is Shown {
  fn text(self) -> Text {
    match self {
      :bad_key(key) => "the key '{key}' has to be an ASCII letter or digit"
      :not_shaped(c) => "'{c}' has to be one of {shaped_letters}"
      :ambiguous_key(key) => "the key '{key}' has two meanings that can't be told apart"
      :missing_tone(tone) => "no key types the {tone.name} tone"
      :missing_letter(c) => "no key types '{c}'"
    }
  }
}

// A character that was refused as an escape key.
pub data BadEscapeKey { key: Char }

BadEscapeKey is Shown {
  fn text(self) -> Text {
    "the escape key '{@key}' has to be an ASCII character from ! to ~, and no letter or digit"
  }
}

const shaped_letters = "ăâđêôơư"

// Keys and letters are kept in lower case.
pub type Scheme {
  tones: List<(Char, Tone)>,
  shapes: List<(Char, Letter)>,
  shortcuts: List<(Char, Letter)>,
  // These two aren't fields of Keyboard, since a user's pattern may list all of those.
  escape: Char? = none,
  foreign: ForeignWords = no_words,
}
  claim if @escape is some(key) { can_be_escape(key) }
  claim every pair in @tones { is_key(pair.0) }
  claim every pair in @shapes { is_key(pair.0) and is_shaped(pair.1) }
  claim every pair in @shortcuts { is_key(pair.0) and is_shaped(pair.1) }

// Each pair is a key and what it types.
// - A tone key sets the syllable's tone. One for :level removes the mark.
// - A shape key changes a letter that's already there, so ('w', 'ă') turns an a into ă.
// - A shortcut types a whole letter, where the key has nothing to change.
pub fn Scheme.new(
  tones: [(Char, Tone)],
  shapes: [(Char, Char)],
  shortcuts: [(Char, Char)] = [],
) -> Scheme fails SchemeError {
  claim if succeeds { result.escape is none }
  claim if succeeds {
    every keys: List<Char> { not result.foreign_words().has(keys) }
  }

  // A key means just what the user listed for it, in either case.
  claim if succeeds {
    every key: Char { has_listed_tone(result, key, tones) }
  }

  claim if succeeds {
    every key: Char { has_listed_shapes(result, key, shapes) }
  }

  claim if succeeds {
    every key: Char { has_listed_shortcut(result, key, shortcuts) }
  }

  scheme = Scheme {
    tones: tones.map(((key, tone)) => (checked_key(key), tone)),
    shapes: shapes.map(((key, c)) => (checked_key(key), checked_letter(c))),
    shortcuts: shortcuts.map(((key, c)) => (checked_key(key), checked_letter(c))),
  }

  prove every key: Char {
    every shaped: Letter {
      lists(shapes, key, shaped) == scheme.shapes.has((key.lower_ascii(), shaped))
    }
  }

  prove every key: Char {
    every shaped: Letter {
      lists(shortcuts, key, shaped) == scheme.shortcuts.has((key.lower_ascii(), shaped))
    }
  }

  if scheme.ambiguous_key() is some(key) { fail :ambiguous_key(key) }
  scheme.check_is_complete()
  scheme
}

// Returns this scheme with an escape key, which keeps a word as it's typed, or cuts it into pieces
// that are converted separately.
pub fn Scheme.with_escape(self, key: Char) -> Scheme fails BadEscapeKey {
  claim succeeds == can_be_escape(key)
  claim if succeeds { identical(result, Scheme { ..self, escape: key }) }

  if key is not '!'..='~' or is_ascii_letter_or_digit(key) { fail BadEscapeKey { key } }
  Scheme { ..copy self, escape: key }
}

// Returns this scheme with a list of words that stay as they're typed, in place of any that it had.
// Each is one or more ASCII letters or digits, in either case.
pub fn Scheme.with_foreign_words(self, words: [Str]) -> Scheme fails BadForeignWord {
  claim succeeds == every word in words { can_be_listed(word.char_list()) }
  claim if succeeds {
    identical(result, Scheme { ..self, foreign: result.foreign })
  }

  claim if succeeds {
    every keys: List<Char> {
      result.foreign_words().has(keys) == any word in words { is_same_word(word.char_list(), keys) }
    }
  }

  Scheme { ..copy self, foreign: ForeignWords.new(words) }
}

internal fn Scheme.escape_key(self) -> Char? { @escape }

internal fn Scheme.foreign_words(self) -> read ForeignWords { @foreign }

internal fn Scheme.tone_for(self, key: Char) -> Tone? { meaning(@tones, key) }

internal fn Scheme.shortcut_for(self, key: Char) -> Letter? { meaning(@shortcuts, key) }

// Returns the shaped letter, in lower case, that a key makes of this letter.
internal fn Scheme.shape_for(self, key: Char, letter: Letter) -> Letter? {
  base = without_shape(lower(letter))
  @shapes.first_where(
    ((bound, shaped)) => bound == key.lower_ascii() and without_shape(shaped) == base
  )?.1
}

// Where several keys would do, these three return the first that the user listed.
internal fn Scheme.tone_key(self, tone: Tone) -> Char? { key_for(@tones, tone) }

internal fn Scheme.shape_key(self, letter: Letter) -> Char? { key_for(@shapes, lower(letter)) }

internal fn Scheme.shortcut_key(self, letter: Letter) -> Char? {
  key_for(@shortcuts, lower(letter))
}

fn key_for<T: Plain + Equal>(bindings: [(Char, T)], wanted: T) -> Char? {
  bindings.first_where(((_, bound)) => bound == wanted)?.0
}

fn meaning<T: Plain>(bindings: [(Char, T)], key: Char) -> T? {
  bindings.first_where(((bound, _)) => bound == key.lower_ascii())?.1
}

// Finds a key with a meaning that another of its meanings would hide.
fn Scheme.ambiguous_key(self) -> Char? {
  claim if result is none {
    (every pair in @tones { @tone_for(pair.0) == pair.1 })
      and (every pair in @shapes { @shape_for(pair.0, pair.1) == pair.1 })
      and every pair in @shortcuts { @shortcut_for(pair.0) == pair.1 }
  }

  for (key, tone) in @tones {
    if @tone_for(key) != tone { return key }
  }

  for (key, shaped) in @shapes {
    if @tone_for(key) is not none or @shape_for(key, shaped) != shaped { return key }
  }

  for (key, letter) in @shortcuts {
    if @tone_for(key) is not none or @shortcut_for(key) != letter { return key }
  }

  none
}

// Without a key for every mark, ordinary text couldn't be turned back into keystrokes.
fn Scheme.check_is_complete(self) fails SchemeError {
  for tone in Tone.all {
    if tone != :level and @tone_key(tone) is none { fail :missing_tone(tone) }
  }

  for c in shaped_letters.chars {
    if @shape_key(Letter(c)) is none and @shortcut_key(Letter(c)) is none {
      fail :missing_letter(c)
    }
  }
}

// Any other character ends a word, so it would never get to act as a key.
fn checked_key(key: Char) -> Char fails SchemeError {
  claim if succeeds { result == key.lower_ascii() and is_key(result) }

  if is_ascii_letter_or_digit(key) { key.lower_ascii() } else { fail :bad_key(key) }
}

fn checked_letter(c: Char) -> Letter fails SchemeError {
  claim if succeeds {
    Letter.of(c) is some(given) and result == lower(given) and is_shaped(result)
  }

  if Letter.of(c) is some(letter) and has_shape(letter) { return lower(letter) }
  fail :not_shaped(c)
}

pub const telex: Scheme = Scheme.new(
  tones: [('s', :acute), ('f', :grave), ('r', :hook), ('x', :tilde), ('j', :dot), ('z', :level)],
  shapes: [('a', 'â'), ('e', 'ê'), ('o', 'ô'), ('w', 'ă'), ('w', 'ơ'), ('w', 'ư'), ('d', 'đ')],
  shortcuts: [('w', 'ư')],
) catch e {
  panic("{e}")
}

pub const vni: Scheme = Scheme.new(
  tones: [('1', :acute), ('2', :grave), ('3', :hook), ('4', :tilde), ('5', :dot), ('0', :level)],
  shapes: [('6', 'â'), ('6', 'ê'), ('6', 'ô'), ('7', 'ơ'), ('7', 'ư'), ('8', 'ă'), ('9', 'đ')],
) catch e {
  panic("{e}")
}

spec fn is_key(c: Char) -> Bool { c is 'a'..='z' | '0'..='9' }

spec fn can_be_escape(c: Char) -> Bool { c is '!'..='/' | ':'..='@' | '['..='`' | '{'..='~' }

spec fn is_shaped(c: Char) -> Bool { c is 'ă' | 'â' | 'đ' | 'ê' | 'ô' | 'ơ' | 'ư' }

spec fn has_listed_tone(scheme: Scheme, key: Char, listed: [(Char, Tone)]) -> Bool {
  every tone: Tone {
    (scheme.tone_for(key) == tone)
      == any pair in listed { pair.0.lower_ascii() == key.lower_ascii() and pair.1 == tone }
  }
}

spec fn has_listed_shapes(scheme: Scheme, key: Char, listed: [(Char, Char)]) -> Bool {
  every letter: Letter {
    every shaped: Letter {
      (scheme.shape_for(key, letter) == shaped)
        == (without_shape(shaped) == without_shape(lower(letter)) and lists(listed, key, shaped))
    }
  }
}

spec fn has_listed_shortcut(scheme: Scheme, key: Char, listed: [(Char, Char)]) -> Bool {
  every shaped: Letter {
    (scheme.shortcut_for(key) == shaped) == lists(listed, key, shaped)
  }
}

spec fn lists(listed: [(Char, Char)], key: Char, shaped: Letter) -> Bool {
  any pair in listed {
    pair.0.lower_ascii() == key.lower_ascii()
      and Letter.of(pair.1) is some(letter)
      and lower(letter) == shaped
  }
}
