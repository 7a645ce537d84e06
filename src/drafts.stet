// Builds a syllable from keys. A draft is a syllable that's still being typed.

import ./key_rules as rules
import ./letters { Letter, Tone, in_case_of, is_vowel, lower, tone_of, without_shape, without_tone }
import ./scheme { Scheme }
import ./syllable { Syllable }
import ./tables { Tables }

// Returns none if the keys can't be the start of a valid syllable.
pub fn from_keys(keys: [Char], scheme: Scheme, tables: Tables) -> Syllable? {
  claim every draft: Syllable {
    (result == draft) == rules.make_draft(keys, draft, scheme, tables)
  }

  var draft = Syllable { letters: [], tone: :level }
  for at, key in keys {
    // The keys so far make this draft, and no other.
    invariant every other: Syllable {
      (other == draft) == rules.make_draft(keys[..at], other, scheme, tables)
    }

    proof rules.one_more_key(keys, at, draft, scheme, tables)
    draft = after_key(draft, key, scheme, tables) else {
      proof rules.stays_stuck(keys, at + 1, scheme, tables)
      return none
    }
  }

  draft
}

// The tables choose among a key's readings. That's how the w of "muaw" finds the u, though that of
// "hoawc" finds the a, and why the last o of "ngoeo" is a letter.
pub fn after_key(draft: Syllable, key: Char, scheme: Scheme, tables: Tables) -> Syllable? {
  claim if result is some(next) { rules.is_best_reading(draft, key, next, scheme, tables) }
  claim if result is none {
    every next: Syllable {
      not (rules.is_reading(draft, key, next, scheme) and tables.can_begin(next.letters))
    }
  }

  readings(draft, key, scheme).first_where(reading => tables.can_begin(reading.letters))
}

// Lists all that a key could do to a draft, with the preferred reading first.
fn readings(draft: Syllable, key: Char, scheme: Scheme) -> List<Syllable> {
  claim every next: Syllable {
    result.has(next) == rules.is_reading(draft, key, next, scheme)
  }

  claim rules.are_ranked(draft, key, result, scheme)

  var found = with_mark_added(draft, key, scheme)
  found.append(with_mark_undone(draft, key, scheme))
  prove rules.are_ranked(draft, key, found, scheme)
  prove every next in found {
    rules.rank(draft, key, next, scheme) < 2 * draft.letters.size + 2
  }

  if scheme.shortcut_for(key) is some(letter) {
    cased = if Letter.of(key) is some(model) { in_case_of(model, letter) } else { letter }
    found.push(Syllable { ..draft, letters: copy draft.letters + [cased] })
    prove rules.rank(draft, key, found[found.size - 1], scheme) == 2 * draft.letters.size + 2
  }

  prove if with_letter(draft, key) is some(next) {
    rules.rank(draft, key, next, scheme) == 2 * draft.letters.size + 3
  }

  if with_letter(draft, key) is some(reading) { found.push(reading) }
  found
}

fn with_mark_added(draft: Syllable, key: Char, scheme: Scheme) -> List<Syllable> {
  claim every next: Syllable {
    result.has(next) == rules.adds_mark(draft, key, next, scheme)
  }

  claim rules.are_ranked(draft, key, result, scheme)

  var found = List<Syllable>()
  has_vowel = draft.letters.any(letter => is_vowel(letter))
  if scheme.tone_for(key) is some(tone) and tone != draft.tone and has_vowel {
    found.push(Syllable { ..copy draft, tone })
  }

  for at, letter in reverse draft.letters {
    invariant every next: Syllable {
      found.has(next)
        == (rules.adds_mark(draft, key, next, scheme)
          and rules.letters_kept(draft.letters, next.letters) >= at)
    }

    invariant rules.are_ranked(draft, key, found, scheme)

    if scheme.shape_for(key, letter) is some(shaped) and shaped != lower(letter) {
      found.push(reshaped(draft, at, shaped))
    }
  }

  found
}

// Repeating a key takes its mark back and types the key itself, so that "xooong" gives xoong.
fn with_mark_undone(draft: Syllable, key: Char, scheme: Scheme) -> List<Syllable> {
  claim every next: Syllable {
    result.has(next) == rules.undoes_mark(draft, key, next, scheme)
  }

  claim rules.are_ranked(draft, key, result, scheme)

  var found = List<Syllable>()
  if draft.tone != :level and scheme.tone_for(key) == draft.tone {
    if with_letter(Syllable { ..copy draft, tone: :level }, key) is some(next) { found.push(next) }
  }

  for at, letter in reverse draft.letters {
    invariant every next: Syllable {
      found.has(next)
        == (rules.undoes_mark(draft, key, next, scheme)
          and rules.letters_kept(draft.letters, next.letters) >= at)
    }

    invariant rules.are_ranked(draft, key, found, scheme)

    if scheme.shape_for(key, letter) == lower(letter) {
      unshaped = reshaped(draft, at, without_shape(letter))
      if with_letter(unshaped, key) is some(next) { found.push(next) }
    }
  }

  found
}

// A key that already has accents, as some keyboards send, types its letter and its tone.
fn with_letter(draft: Syllable, key: Char) -> Syllable? {
  letter = try Letter.of(without_tone(key))
  tone = if tone_of(key) == :level { draft.tone } else { tone_of(key) }
  Syllable { letters: copy draft.letters + [letter], tone }
}

fn reshaped(draft: Syllable, at: Size, shaped: Letter) -> Syllable {
  var changed = copy draft.letters
  changed[at] = in_case_of(changed[at], shaped)
  Syllable { ..draft, letters: changed }
}

// Lists the syllables that a draft may stand for, with the preferred one first. One horn does for
// both letters of ươ, unless they end the syllable, as they do in thuở.
pub fn completions(draft: Syllable) -> List<Syllable> {
  claim 1 <= result.size <= 2 and result[result.size - 1] == draft
  claim every horned: Syllable {
    (result.size == 2 and result[0] == horned) == rules.shares_horn(draft, horned)
  }

  for at in 2..draft.letters.size {
    if (lower(draft.letters[at - 2]), lower(draft.letters[at - 1])) is ('ư', 'o') | ('u', 'ơ') {
      return [reshaped(reshaped(draft, at - 2, 'ư'), at - 1, 'ơ'), draft]
    }
  }

  [draft]
}
