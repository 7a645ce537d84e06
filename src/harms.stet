// Says that typing loses no letter and makes up no tone, for claims to use. That's worded without
// the typing rules in key_rules.stet, so it would catch a mistake in those rules too.

import ./key_rules { is_reading, make_draft, shares_horn, type_out }
import ./letters { Letter, Tone, tone_of, without_shape, without_tone }
import ./scheme { Scheme }
import ./syllable { Syllable, spells }
import ./tables { Tables }

// Each tone in the word is one that some key stands for.
pub spec fn has_tone_of(word: [Char], keys: [Char], scheme: Scheme) -> Bool {
  every c in word { is_asked_for(tone_of(c), keys, scheme) }
}

// The word's letters are the keys, in their order and case, leaving out only keys for marks.
pub spec fn has_letters_of(word: [Char], keys: [Char], scheme: Scheme) -> Bool {
  are_letters_of(bare(word), keys, scheme)
}

spec fn is_asked_for(tone: Tone, keys: [Char], scheme: Scheme) -> Bool {
  tone == :level or any key in keys { tone_of(key) == tone or scheme.tone_for(key) == tone }
}

// Each key gives the next letter, as itself or as a shortcut, unless the scheme has it as a mark.
spec fn are_letters_of(word: [Char], keys: [Char], scheme: Scheme) -> Bool {
  key = keys.last() else return word.is_empty()
  earlier = keys[..keys.size - 1]
  if is_mark_key(key, scheme) and are_letters_of(word, earlier, scheme) { return true }

  last = word.last() else return false
  gives(key, last, scheme) and are_letters_of(word[..word.size - 1], earlier, scheme)
}

spec fn gives(key: Char, letter: Char, scheme: Scheme) -> Bool {
  letter == unaccented(key)
    or (scheme.shortcut_for(key) is some(shaped) and letter.lower_ascii() == unaccented(shaped))
}

spec fn is_mark_key(key: Char, scheme: Scheme) -> Bool {
  scheme.tone_for(key) is not none
    or any letter: Letter { scheme.shape_for(key, letter) is not none }
}

spec fn bare(word: [Char]) -> [Char] { word.map(c => unaccented(c)) }

spec fn unaccented(c: Char) -> Char {
  if Letter.of(without_tone(c)) is some(letter) { without_shape(letter) } else { c }
}

pub proof fn keys_are_their_own_letters(keys: [Char], scheme: Scheme) {
  claim has_letters_of(keys, keys, scheme)

  if keys.size > 0 { keys_are_their_own_letters(keys[..keys.size - 1], scheme) }
}

pub proof fn word_keeps_to_keys(
  word: [Char],
  keys: [Char],
  typed: Syllable,
  scheme: Scheme,
  tables: Tables,
) {
  require type_out(keys, typed, scheme, tables), spells(word, typed)
  claim has_letters_of(word, keys, scheme) and has_tone_of(word, keys, scheme)

  prove bare(word) == bare(typed.letters)
  prove every draft: Syllable {
    if make_draft(keys, draft, scheme, tables) {
      are_letters_of(bare(draft.letters), keys, scheme) and is_asked_for(draft.tone, keys, scheme)
    }
  } by {
    draft_keeps_to_keys(keys, draft, scheme, tables)
  }

  prove every draft: Syllable {
    if shares_horn(draft, typed) { bare(draft.letters) == bare(typed.letters) }
  }
}

proof fn draft_keeps_to_keys(keys: [Char], draft: Syllable, scheme: Scheme, tables: Tables) {
  require make_draft(keys, draft, scheme, tables)
  decreases keys.size
  claim is_asked_for(draft.tone, keys, scheme)
  claim are_letters_of(bare(draft.letters), keys, scheme)

  if keys.last() is some(key) {
    earlier = keys[..keys.size - 1]
    prove every before: Syllable {
      if make_draft(earlier, before, scheme, tables) and is_reading(before, key, draft, scheme) {
        is_asked_for(draft.tone, keys, scheme) and are_letters_of(bare(draft.letters), keys, scheme)
      }
    } by {
      draft_keeps_to_keys(earlier, before, scheme, tables)
      reading_keeps_to_key(before, key, draft, scheme)
    }
  }
}

proof fn reading_keeps_to_key(draft: Syllable, key: Char, next: Syllable, scheme: Scheme) {
  require is_reading(draft, key, next, scheme)

  spec size = draft.letters.size
  claim next.tone == draft.tone or is_asked_for(next.tone, [key], scheme)
  claim if next.letters.size == size {
    is_mark_key(key, scheme) and bare(next.letters) == bare(draft.letters)
  } else {
    next.letters.size == size + 1
      and bare(next.letters)[..size] == bare(draft.letters)
      and gives(key, bare(next.letters)[size], scheme)
  }
}
