// Builds a syllable from keys. A draft is a syllable that's still being typed.

import ./letters { Letter, Tone, in_case_of, is_vowel, lower, tone_of, without_shape, without_tone }
import ./scheme { Scheme }
import ./syllable { Syllable }
import ./tables { Tables }

// Returns none if the keys can't be the start of a valid syllable.
pub fn from_keys(keys: [Char], scheme: Scheme, tables: Tables) -> Syllable? {
  var draft = Syllable { letters: [], tone: :level }
  for key in keys { draft = try after_key(draft, key, scheme, tables) }
  draft
}

// The tables choose among a key's readings. That's how the w of "muaw" finds the u, though that of
// "hoawc" finds the a, and why the last o of "ngoeo" is a letter.
pub fn after_key(draft: Syllable, key: Char, scheme: Scheme, tables: Tables) -> Syllable? {
  readings(draft, key, scheme).first_where(reading => tables.can_begin(reading.letters))
}

// Lists all that a key could do to a draft, with the preferred reading first.
fn readings(draft: Syllable, key: Char, scheme: Scheme) -> List<Syllable> {
  var found = with_mark_added(draft, key, scheme)

  // Repeating a key takes its mark back and types the key itself, so that "xooong" gives xoong.
  for unmarked in with_mark_removed(draft, key, scheme) {
    if with_letter(unmarked, key) is some(reading) { found.push(reading) }
  }

  if scheme.shortcut_for(key) is some(letter) {
    cased = if Letter.of(key) is some(model) { in_case_of(model, letter) } else { letter }
    found.push(Syllable { ..draft, letters: copy draft.letters + [cased] })
  }

  if with_letter(draft, key) is some(reading) { found.push(reading) }
  found
}

fn with_mark_added(draft: Syllable, key: Char, scheme: Scheme) -> List<Syllable> {
  var found = List<Syllable>()
  has_vowel = draft.letters.any(letter => is_vowel(letter))
  if scheme.tone_for(key) is some(tone) and tone != draft.tone and has_vowel {
    found.push(Syllable { ..copy draft, tone })
  }

  for at, letter in reverse draft.letters {
    if scheme.shape_for(key, letter) is some(shaped) and shaped != lower(letter) {
      found.push(reshaped(draft, at, shaped))
    }
  }

  found
}

fn with_mark_removed(draft: Syllable, key: Char, scheme: Scheme) -> List<Syllable> {
  var found = List<Syllable>()
  if scheme.tone_for(key) == draft.tone { found.push(Syllable { ..copy draft, tone: :level }) }
  for at, letter in reverse draft.letters {
    if scheme.shape_for(key, letter) == lower(letter) {
      found.push(reshaped(draft, at, without_shape(letter)))
    }
  }

  found
}

// A key that already has accents, as some keyboards send, types its letter and its tone.
fn with_letter(draft: Syllable, key: Char) -> Syllable? {
  letter = try Letter.of(without_tone(key))
  tone = if tone_of(key) == :level { draft.tone } else { tone_of(key) }
  Syllable { letters: copy draft.letters + [letter], tone }
}

fn reshaped(draft: Syllable, at: Size, shaped: Letter) -> Syllable {
  var changed = copy draft.letters
  changed[at] = in_case_of(changed[at], shaped)
  Syllable { ..draft, letters: changed }
}

// Lists the syllables that a draft may stand for, with the preferred one first. One horn does for
// both letters of ươ, unless they end the syllable, as they do in thuở.
pub fn completions(draft: Syllable) -> List<Syllable> {
  for at in 2..draft.letters.size {
    if (lower(draft.letters[at - 2]), lower(draft.letters[at - 1])) is ('ư', 'o') | ('u', 'ơ') {
      return [reshaped(reshaped(draft, at - 2, 'ư'), at - 1, 'ơ'), draft]
    }
  }

  [draft]
}
