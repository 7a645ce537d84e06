// The user's list of words that stay as they're typed.

// An entry that was refused.
pub data BadForeignWord { entry: Text }

BadForeignWord is Shown {
  fn text(self) -> Text {
    "the foreign word \"{@entry}\" has to be one or more ASCII letters or digits"
  }
}

// The words are kept in lower case.
pub type ForeignWords {
  words: Set<Text>,
  // The same words in order, for finding one by how it begins.
  sorted: List<Text>,
}

pub const no_words: ForeignWords = ForeignWords { words: Set(), sorted: [] }

pub fn ForeignWords.new(entries: [Str]) -> ForeignWords fails BadForeignWord {
  if entries.first_where(entry => not is_word(entry)) is some(entry) {
    fail BadForeignWord { entry }
  }

  words = Set.of(entries.map(entry => entry.lower_ascii()))
  ForeignWords { words, sorted: words.keys().sorted() }
}

// Whether these keys, in any case, are one of the words.
pub fn ForeignWords.has(self, keys: [Char]) -> Bool {
  not @words.is_empty() and @words.has(Text.from_chars(keys).lower_ascii())
}

// Whether these keys, in any case, are one of the words or the start of one.
pub fn ForeignWords.can_begin(self, keys: [Char]) -> Bool {
  start = Text.from_chars(keys).lower_ascii()
  @sorted.get(@sorted.partition_point(word => word < start)) is some(next)
    and next.starts_with(start)
}

fn is_word(entry: Str) -> Bool {
  not entry.is_empty() and entry.bytes.all(byte => byte.is_letter() or byte.is_digit())
}
