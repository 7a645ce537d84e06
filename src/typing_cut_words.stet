// Types a word that escapes cut into pieces.

import ./combining { is_combining_mark }
import ./drafts
import ./keyboard { Keyboard }
import ./letters { Letter, Tone, tone_of, without_tone }
import ./scheme { Scheme }
import ./syllable { Syllable, has_at_most_one_mark, is_written }
import ./tables { Ending, Onset, Tables, Vowels }
import ./typing_escapes { Stage }

// The keys are one word, with its escapes. The stage is that of its last piece.
pub fn compose_cut_word(
  keys: [Char],
  escape: Char,
  keyboard: Keyboard,
  stage: Stage,
) -> List<Char> {
  claim if keys.any(key => is_combining_mark(key)) { result == keys }

  // However a syllable was cut, it never ends up with two marks.
  claim if not keys.any(key => is_combining_mark(key)) {
    every spelling: List<Letter> {
      if has_letters(result, spelling) and keyboard.tables.allows_some_tone(spelling) {
        has_at_most_one_mark(result)
      }
    }
  }

  if keys.any(key => is_combining_mark(key)) { return keys }

  all = keys.split_where(key => key == escape)
  var word = List<Char>()
  for at, piece in all {
    word.append(compose_piece(piece, keyboard, if at == all.size - 1 { stage } else { :finished }))
  }

  with_one_mark(word, keyboard)
}

pub fn compose_piece(keys: [Char], keyboard: Keyboard, stage: Stage) -> List<Char> {
  if keyboard.syllable_for(keys) is some(found) { return found.write(keyboard.convention) }
  if lone_d(keys, keyboard.scheme) is some(letter) { return [Char(letter)] }
  match stage {
    :finished => keys
    :unfinished => keyboard.preview_ignoring_list(keys)
  }
}

// A key is only read as đ by tables that have one. The user's may not, and 100đ mustn't need them
// to.
pub const d_tables: Tables = Tables.new(
  [Onset { letters: "đ" }],
  [Vowels { letters: "a", endings: [""] }],
  [Ending { letters: "" }],
) catch e {
  panic("{e}")
}

// Returns đ or Đ, if that's all that the keys make.
fn lone_d(keys: [Char], scheme: Scheme) -> Letter? {
  draft = try drafts.from_keys(keys, scheme, d_tables)
  if draft.letters is ['đ' | 'Đ'] { draft.letters[0] } else { none }
}

// Pieces that join into one syllable may each have a mark, or have it on the wrong vowel.
fn with_one_mark(word: [Char], keyboard: Keyboard) -> List<Char> {
  claim result.size == word.size
  claim every i in 0..word.size { without_tone(result[i]) == without_tone(word[i]) }

  // A syllable has the last tone, where the convention puts it, and no other word is touched.
  claim every joined: Syllable {
    if has_letters(word, joined.letters)
        and keyboard.tables.allows_some_tone(joined.letters)
        and is_last_tone(word, joined.tone) {
      is_written(result, joined, keyboard.convention)
    }
  }

  claim every spelling: List<Letter> {
    if has_letters(word, spelling) and keyboard.tables.allows_some_tone(spelling) {
      has_at_most_one_mark(result)
    }
  }

  claim result == word or any spelling: List<Letter> {
    has_letters(word, spelling) and keyboard.tables.allows_some_tone(spelling)
  }

  var found = List<Letter>(), tone = Tone.level
  for at, c in word {
    invariant has_letters(word[..at], found) and is_last_tone(word[..at], tone)

    found.push(Letter.of(without_tone(c)) else return word)
    if tone_of(c) != :level { tone = tone_of(c) }
  }

  if not keyboard.tables.allows_some_tone(found) { return word }
  Syllable { letters: found, tone }.write(keyboard.convention)
}

spec fn has_letters(word: [Char], spelling: [Letter]) -> Bool {
  word.size == spelling.size and every i in 0..word.size { without_tone(word[i]) == spelling[i] }
}

// The word's last mark is this tone's, or it has no mark and the tone is level.
spec fn is_last_tone(word: [Char], tone: Tone) -> Bool {
  if tone == :level {
    return every c in word { tone_of(c) == :level }
  }

  any at in 0..word.size {
    tone_of(word[at]) == tone and every i in at + 1..word.size { tone_of(word[i]) == :level }
  }
}
