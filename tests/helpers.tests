// The keyboards and checks that several test files use.

import viettone { Composer, Keyboard, Scheme, normalize, telex, vni }

pub const telex_keyboard = Keyboard { scheme: telex, convention: :traditional }
pub const vni_keyboard = Keyboard { scheme: vni, convention: :modern }

pub fn with_escape(keyboard: Keyboard = telex_keyboard, key: Char = '\\') -> Keyboard {
  Keyboard { ..keyboard, scheme: keyboard.scheme.with_escape(key) }
}

pub fn traditional(take scheme: Scheme) -> Keyboard {
  Keyboard { scheme, convention: :traditional }
}

pub fn listing(words: [Str] = ["list", "test", "TREE"], scheme: Scheme = telex) -> Keyboard {
  traditional(scheme.with_foreign_words(words))
}

// Both kinds of keystrokes give these keys, and typing them brings the text back.
pub fn check_keys(text: Str, keys: Str, keyboard: Keyboard = with_escape()) {
  expect keyboard.keystrokes(text) == keys and keyboard.keystrokes_lossy(text) == keys
  expect keyboard.compose(keys) == normalize(text, keyboard.convention, keyboard.tables)
}

// The keys give this text, both all at once and a key at a time.
pub fn check_types(keys: Str, text: Str, keyboard: Keyboard = with_escape()) {
  expect keyboard.compose(keys) == text and typed_slowly(keys, keyboard) == text
}

// Types a key at a time, and then finishes.
pub fn typed_slowly(keys: Str, keyboard: Keyboard) -> Text {
  var composer = Composer.new(keyboard)
  press_all(edit composer, keys) + composer.finish()
}

// Returns the text that the keys make final.
pub fn press_all(edit composer: Composer, keys: Str) -> Text {
  var final = ""
  for key in keys.chars { final.add(composer.press(key)) }
  final
}
