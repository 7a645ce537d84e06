// Finds the keys that type one whole word, or one piece of a cut word.

import ./foreign_words { no_words }
import ./keyboard { Keyboard }
import ./keys_for_syllable
import ./letters { Letter }
import ./normalizing { normalize_word }
import ./syllable { Syllable }
import ./typing_cut_words { compose_piece, d_tables }

// A search for a syllable's keys takes as long as a hundred words, so a finder remembers each one.
// Use the same finder for a whole text.
pub type KeyFinder {
  pub readonly keyboard: read Keyboard,
  // What each search found, or none if no keys would do.
  searches: Map<(Syllable, Role), List<Char>?>,
}
  // Keys were tried when they were found, so they needn't be tried each time that they're used.
  claim every sought: (Syllable, Role) {
    if @searches.get(sought) is some(some(keys)) {
      sought.1.types(keys, @keyboard) == sought.0.write(@keyboard.convention)
    }
  }

// What keys are sought for, which decides how they're tried. Only a word's keys have to avoid the
// list, and only a lone đ is typed without being a syllable that the tables allow.
type Role = word | piece | lone_d

pub fn KeyFinder.new(keyboard: Keyboard) -> KeyFinder { KeyFinder { keyboard, searches: Map() } }

// A word's goal is what it has to come back as: the word as normalized, or in an address as given.
// typed_by holds keys that type the goal, and untypable holds the goal, for an escape to keep.
pub type WordKeys = typed_by(List<Char>) | untypable(List<Char>)

pub fn KeyFinder.word_keys(edit self, word: [Char], is_in_address: Bool) -> WordKeys {
  spec keyboard = old @keyboard
  spec normalized = normalize_word(word, keyboard.convention, keyboard.tables)
  spec comes_back = match result {
    :typed_by(keys) => keyboard.compose_unless_listed(keys)
    :untypable(kept) => kept
  }

  claim comes_back == if is_in_address { word } else { normalized }
  claim if is_in_address and keyboard.compose_unless_listed(word) == word { result is :typed_by(_) }

  // A word that's no syllable is its own keys, and is refused only if typing would change it.
  claim if keyboard.tables.recognize(word) is none {
    if keyboard.compose_unless_listed(word) == word {
      result is :typed_by(keys) and keys == word
    } else {
      result is :untypable(_)
    }
  }

  claim if keyboard.scheme.foreign_words().has(word) { result is :typed_by(keys) and keys == word }

  if @keyboard.scheme.foreign_words().has(word) { return :typed_by(word) }
  found = @keyboard.tables.recognize(word) else return own_keys(word, @keyboard)

  // A syllable's keys put its mark where the convention does, and an address may have it elsewhere.
  written = found.write(@keyboard.convention)
  goal = if is_in_address { word } else { written }
  if goal == written and @syllable_keys(found, :word) is some(keys) { return :typed_by(keys) }
  if is_in_address { own_keys(goal, @keyboard) } else { :untypable(goal) }
}

// The word is known not to be listed.
fn own_keys(word: [Char], keyboard: Keyboard) -> WordKeys {
  if keyboard.compose_ignoring_list(word) == word { :typed_by(word) } else { :untypable(word) }
}

// Returns ASCII keys that type just this piece. They may be a listed word, since no piece is looked
// up.
pub fn KeyFinder.piece_keys(edit self, piece: [Char]) -> List<Char>? {
  if piece is ['đ' | 'Đ'] {
    return @syllable_keys(Syllable { letters: [Letter(piece[0])], tone: :level }, :lone_d)
  }

  keys = if @keyboard.tables.recognize(piece) is some(found) {
    try @syllable_keys(found, :piece)
  } else {
    copy piece
  }

  // A syllable's keys won't do if the piece has its mark elsewhere, nor any that a piece takes for
  // đ.
  if are_ascii(keys) and compose_piece(keys, @keyboard, :finished) == piece { keys } else { none }
}

pub fn are_ascii(chars: [Char]) -> Bool { chars.all(c => c <= '\u{7f}') }

// A user's scheme and tables can clash in many ways, so keys are tried before they're returned.
fn KeyFinder.syllable_keys(edit self, wanted: Syllable, role: Role) -> List<Char>? {
  claim if result is some(keys) {
    role.types(keys, @keyboard) == wanted.write(@keyboard.convention)
  }

  keyboard = @keyboard
  tables = if role == :lone_d { d_tables } else { keyboard.tables }
  listed = if role == :word { keyboard.scheme.foreign_words() } else { no_words }
  written = wanted.write(keyboard.convention)
  usual = keys_for_syllable.usual_keys(wanted, keyboard.scheme, tables)
  if role.types(usual, keyboard) == written { return usual }
  @searches.get_or_insert_by((copy wanted, role), () => {
    keys_for_syllable.other_keys(wanted, keyboard.scheme, tables, listed)
      .first_where(keys => role.types(keys, keyboard) == written)
  })
}

fn Role.types(self, keys: [Char], keyboard: Keyboard) -> List<Char> {
  match self {
    :word => keyboard.compose_unless_listed(keys)
    :piece => keyboard.compose_ignoring_list(keys)
    :lone_d => compose_piece(keys, keyboard, :finished)
  }
}
