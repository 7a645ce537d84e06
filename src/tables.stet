// The user's tables of syllable parts, which decide what counts as a syllable.

import unicode
import ./combining { compose_letters }
import ./letters { Letter, Tone, has_shape, is_consonant, is_vowel, lower, unshaped }
import ./syllable { Parts, Syllable, has_parts, spells }

// An opening consonant, or "" to allow syllables without one.
pub data Onset {
  letters: Text,
  // The vowels that may come next, such as "eêi" for gh. Any vowel may, if this is none.
  before: Text? = none,
}

// A vowel or a run of vowels. The same letters may have several rows.
pub data Vowels {
  letters: Text,
  // The endings that may follow, with "" if the syllable may stop here.
  endings: List<Text>,
  // The onsets that may come first. Any onset may, if this is none.
  after: List<Text>? = none,
}

// A final consonant, or "" to allow syllables without one.
pub data Ending { letters: Text, tones: List<Tone> = Tone.all }

// Each case holds the entry that's at fault.
pub type TableError =
  | bad_onset(Text)
  | bad_vowels(Text)
  | bad_ending(Text)
  | unlisted_onset(Text)
  | unlisted_ending(Text)

TableError is Shown {
  fn text(self) -> Text {
    match self {
      :bad_onset(entry) => "the onset \"{entry}\" has to be consonants, qu or gi"
      :bad_vowels(entry) => "\"{entry}\" has to be one or more vowels without a tone mark"
      :bad_ending(entry) => "the ending \"{entry}\" has to be consonants"
      :unlisted_onset(entry) => "\"{entry}\" isn't in the table of onsets"
      :unlisted_ending(entry) => "\"{entry}\" isn't in the table of endings"
    }
  }
}

// Letters in lower case.
type Spelling = List<Letter>

pub type Tables {
  // Whole spellings are kept, and not their parts, because the parts of giếng share a letter: it's
  // allowed as g + iê + ng, though its onset is gi.
  tones: Map<Spelling, List<Tone>>,
  // Each way that a valid spelling begins, filed under its letters without their shapes.
  beginnings: Map<Spelling, List<Spelling>>,
}

pub fn Tables.new(onsets: [Onset], vowels: [Vowels], endings: [Ending]) -> Tables fails TableError {
  check_entries(onsets, vowels, endings)

  var tables = Tables { tones: Map(), beginnings: Map() }
  for row in vowels {
    middle = vowel_spelling(row.letters)
    starts = onsets_before(row, onsets)
    for ending in endings.filter(ending => lists(row.endings, ending.letters)) {
      end = ending_spelling(ending.letters)
      for start in starts { tables.add(start + copy middle + copy end, ending.tones) }
    }
  }

  tables
}

// Returns the parts of one syllable, or none if the word isn't a valid syllable.
pub fn Tables.split(self, word: Str) -> Parts? {
  claim if @recognize(compose_letters(word).char_list()) is some(valid) {
    result is some(parts) and has_parts(valid, parts)
  } else {
    result is none
  }

  found = try @recognize(compose_letters(word).char_list())
  found.parts()
}

internal fn Tables.allows(self, syllable: Syllable) -> Bool {
  @tones.get(lowered(syllable.letters)) is some(tones) and tones.has(syllable.tone)
}

internal fn Tables.allows_some_tone(self, word: [Letter]) -> Bool { @tones.has(lowered(word)) }

// Reads a word in composed form, if it's a valid syllable.
internal fn Tables.recognize(self, word: [Char]) -> Syllable? {
  claim if result is some(valid) { spells(word, valid) and @allows(valid) }
  claim every valid: Syllable {
    if spells(word, valid) and @allows(valid) { result == valid }
  }

  found = try syllable.read(word)
  if @allows(found) { found } else { none }
}

// Whether more letters and shapes could turn these letters into a valid spelling.
internal fn Tables.can_begin(self, word: [Letter]) -> Bool {
  typed = lowered(word)
  candidates = @beginnings.get(unshaped(typed)) else return false
  candidates.any(candidate => can_be_shaped_into(typed, candidate))
}

// The two have the same letters, apart from their shapes.
fn can_be_shaped_into(typed: [Letter], goal: [Letter]) -> Bool {
  for at, letter in typed {
    if has_shape(letter) and letter != goal[at] { return false }
  }

  true
}

fn Tables.add(edit self, spelling: Spelling, tones: [Tone]) {
  // A spelling with no tone is never valid, so it mustn't count as a beginning.
  if tones.is_empty() { return }

  for tone in tones { @tones.get_or_insert(spelling, []).push_unique(tone) }
  for size in 1..=spelling.size {
    @beginnings.get_or_insert(unshaped(spelling[..size]), []).push_unique(spelling[..size])
  }
}

fn check_entries(onsets: [Onset], vowels: [Vowels], endings: [Ending]) {
  for onset in onsets {
    _ = onset_spelling(onset.letters)
    if onset.before is some(next) { _ = vowel_spelling(next) }
  }

  for ending in endings { _ = ending_spelling(ending.letters) }

  // A misspelled reference would otherwise drop its syllables silently.
  for row in vowels {
    for name in row.after else [] {
      if not onsets.any(onset => is_same(onset.letters, name)) {
        fail TableError.unlisted_onset(name)
      }
    }

    for name in row.endings {
      if not endings.any(ending => is_same(ending.letters, name)) {
        fail TableError.unlisted_ending(name)
      }
    }
  }
}

fn onsets_before(row: Vowels, onsets: [Onset]) -> List<Spelling> {
  first_vowel = vowel_spelling(row.letters)[0]
  var found = List<Spelling>()
  for onset in onsets {
    if onset.before is some(next) and not vowel_spelling(next).has(first_vowel) { continue }
    if row.after is some(names) and not lists(names, onset.letters) { continue }
    found.push(onset_spelling(onset.letters))
  }

  found
}

fn onset_spelling(entry: Str) -> Spelling {
  found = spell(entry) else fail TableError.bad_onset(entry)
  if found is ['q', 'u'] | ['g', 'i'] or found.all(letter => is_consonant(letter)) { return found }
  fail TableError.bad_onset(entry)
}

fn vowel_spelling(entry: Str) -> Spelling {
  found = spell(entry) else fail TableError.bad_vowels(entry)
  if not found.is_empty() and found.all(letter => is_vowel(letter)) { return found }
  fail TableError.bad_vowels(entry)
}

fn ending_spelling(entry: Str) -> Spelling {
  found = spell(entry) else fail TableError.bad_ending(entry)
  if found.all(letter => is_consonant(letter)) { return found }
  fail TableError.bad_ending(entry)
}

fn lists(names: [Text], entry: Str) -> Bool { names.any(name => is_same(entry, name)) }

// Case and normal form don't matter in an entry, so they mustn't where a row names it.
fn is_same(entry: Str, name: Str) -> Bool { spell(entry) == spell(name) }

fn spell(entry: Str) -> Spelling? {
  var spelling = List<Letter>()
  for c in unicode.nfc(entry).chars { spelling.push(lower(try Letter.of(c))) }
  spelling
}

fn lowered(word: [Letter]) -> Spelling { word.map(letter => lower(letter)) }
