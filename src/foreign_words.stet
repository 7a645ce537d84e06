// The user's list of words that stay as they're typed.

import ./letters { is_ascii_letter_or_digit }

// An entry that was refused.
pub data BadForeignWord { entry: Text }

BadForeignWord is Shown {
  fn text(self) -> Text {
    "the foreign word \"{@entry}\" has to be one or more ASCII letters or digits"
  }
}

// The words are kept in lower case.
pub type ForeignWords {
  words: Set<List<Char>>,
  // The same words in order, for finding one by how it begins.
  sorted: List<List<Char>>,
}
  claim every word in @words { can_be_listed(word) }

pub const no_words: ForeignWords = ForeignWords { words: Set(), sorted: [] }

pub fn ForeignWords.new(entries: [Str]) -> ForeignWords fails BadForeignWord {
  claim succeeds == every entry in entries { can_be_listed(entry.char_list()) }
  claim if fails BadForeignWord { entry: named } {
    any at in 0..entries.size {
      entries[at] == named
        and not can_be_listed(entries[at].char_list())
        and every i in 0..at { can_be_listed(entries[i].char_list()) }
    }
  }

  // The list has just the whole entries, in any case.
  claim if succeeds {
    every keys: List<Char> {
      result.has(keys) == any entry in entries { is_same_word(entry.char_list(), keys) }
    }
  }

  if entries.first_where(entry => not is_valid_entry(entry.char_list())) is some(entry) {
    fail BadForeignWord { entry }
  }

  prove every keys: List<Char> {
    every entry in entries {
      is_same_word(entry.char_list(), keys) == (lowered(entry.char_list()) == lowered(keys))
    }
  }

  words = Set.of(entries.map(entry => lowered(entry.char_list())))
  prove every entry in entries { words.has(lowered(entry.char_list())) }
  prove every keys: List<Char> {
    words.has(lowered(keys)) == any entry in entries { is_same_word(entry.char_list(), keys) }
  }

  ForeignWords { words, sorted: words.keys().sorted() }
}

// Whether these keys, in any case, are one of the words.
pub fn ForeignWords.has(self, keys: [Char]) -> Bool {
  claim result == @words.has(lowered(keys))
  claim if result { can_be_listed(keys) }

  not @words.is_empty() and @words.has(lowered(keys))
}

// Whether these keys, in any case, are one of the words or the start of one.
pub fn ForeignWords.can_begin(self, keys: [Char]) -> Bool {
  start = lowered(keys)
  next = @sorted.get(@sorted.partition_point(word => word < start)) else return false
  next.first_items(start.size) == start
}

pub fn lowered(keys: [Char]) -> List<Char> { keys.map(key => key.lower_ascii()) }

fn is_valid_entry(entry: [Char]) -> Bool {
  not entry.is_empty() and entry.all(c => is_ascii_letter_or_digit(c))
}

pub spec fn can_be_listed(word: [Char]) -> Bool {
  word.size > 0 and every c in word { c is '0'..='9' | 'A'..='Z' | 'a'..='z' }
}

pub spec fn is_same_word(entry: [Char], keys: [Char]) -> Bool {
  entry.size == keys.size
    and every i in 0..keys.size { entry[i].lower_ascii() == keys[i].lower_ascii() }
}
