// Finds the addresses in a text, which have to come back code point for code point.

import unicode
import ./combining { compose_letters }

// A part of a text whose words are all in an address, or all outside one. It includes the :// or
// the character that ends it, so whatever comes just after a word is in the word's stretch.
pub data Stretch { text: Text, is_address: Bool }

pub type Stretches { rest: Str, is_address: Bool }

// Cuts a text into stretches, and composes the Vietnamese letters of those that aren't addresses.
pub fn composed_stretches(text: Str) -> Stretches { Stretches { rest: text, is_address: false } }

pub Stretches is Iterator {
  fn next(edit self) -> Stretch? {
    if @rest.is_empty() { return none }

    is_address = @is_address
    size = if is_address { size_to_end(@rest) } else { size_to_start(@rest) }
    given = @rest[..size]
    @rest = @rest[size..]
    @is_address = not is_address
    Stretch { text: if is_address { given } else { compose_letters(given) }, is_address }
  }
}

fn size_to_start(text: Str) -> Int {
  (_, after) = text.cut_text("://")
  text.size - (after else "").size
}

fn size_to_end(address: Str) -> Int {
  for (at, c) in unicode.char_indices(address) {
    if c.is_space() or c is '"' | '<' | '>' { return at + c.utf8_size() }
  }

  address.size
}
