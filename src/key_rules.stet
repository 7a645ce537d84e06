// Says what keys do to a syllable, for claims to use. It shares no code with drafts.stet, which
// works that out, so that one slip can't change both.

import ./letters { Letter, Tone, is_upper, is_vowel, lower, tone_of, without_shape, without_tone }
import ./scheme { Scheme }
import ./syllable { Syllable }
import ./tables { Tables }

// The keys type this syllable, and the tables allow it.
pub spec fn type_out(keys: [Char], syllable: Syllable, scheme: Scheme, tables: Tables) -> Bool {
  tables.allows(syllable) and any draft: Syllable {
    make_draft(keys, draft, scheme, tables)
      and (shares_horn(draft, syllable)
        or (syllable == draft and every horned: Syllable {
          not (shares_horn(draft, horned) and tables.allows(horned))
        }))
  }
}

// A preview shows the syllable that the keys type. Until there is one it shows their draft, with a
// shared horn if that can still lead to a valid spelling.
pub spec fn show_as(keys: [Char], shown: Syllable, scheme: Scheme, tables: Tables) -> Bool {
  if any typed: Syllable { type_out(keys, typed, scheme, tables) } {
    return type_out(keys, shown, scheme, tables)
  }

  any draft: Syllable {
    make_draft(keys, draft, scheme, tables)
      and if any horned: Syllable {
        shares_horn(draft, horned) and tables.can_begin(horned.letters)
      } {
        shares_horn(draft, shown)
      } else {
        shown == draft
      }
  }
}

// The draft's first ưo or uơ that has a letter after it becomes ươ.
pub spec fn shares_horn(draft: Syllable, horned: Syllable) -> Bool {
  before = draft.letters
  after = horned.letters
  horned.tone == draft.tone and after.size == before.size and any at in 0..before.size - 2 {
    has_one_horn(before[at], before[at + 1])
      and (every i in 0..at { not has_one_horn(before[i], before[i + 1]) })
      and after[at] == (if is_upper(before[at]) { 'Ư' } else { 'ư' })
      and after[at + 1] == (if is_upper(before[at + 1]) { 'Ơ' } else { 'ơ' })
      and every i in 0..before.size { i == at or i == at + 1 or after[i] == before[i] }
  }
}

spec fn has_one_horn(first: Letter, second: Letter) -> Bool {
  (first, second) is ('ư' | 'Ư', 'o' | 'O') | ('u' | 'U', 'ơ' | 'Ơ')
}

// The keys, each taken by its best reading, make this draft.
pub spec fn make_draft(keys: [Char], draft: Syllable, scheme: Scheme, tables: Tables) -> Bool {
  key = keys.last() else return draft.letters.is_empty() and draft.tone == :level
  any before: Syllable {
    make_draft(keys[..keys.size - 1], before, scheme, tables)
      and is_best_reading(before, key, draft, scheme, tables)
  }
}

// Of the readings that can still lead to a valid spelling, the one with the lowest rank wins.
pub spec fn is_best_reading(
  draft: Syllable,
  key: Char,
  next: Syllable,
  scheme: Scheme,
  tables: Tables,
) -> Bool {
  is_reading(draft, key, next, scheme)
    and tables.can_begin(next.letters)
    and every other: Syllable {
      if is_reading(draft, key, other, scheme) and tables.can_begin(other.letters) {
        other == next or rank(draft, key, next, scheme) < rank(draft, key, other, scheme)
      }
    }
}

// A mark comes first, then taking one back, then a shortcut, and then a letter. Among marks, the
// one that keeps more of the draft's start comes first.
pub spec fn rank(draft: Syllable, key: Char, next: Syllable, scheme: Scheme) -> Int {
  size = draft.letters.size
  reach = size - letters_kept(draft.letters, next.letters)
  if adds_mark(draft, key, next, scheme) { return reach }
  if undoes_mark(draft, key, next, scheme) { return size + 1 + reach }
  if is_shortcut(draft, key, next, scheme) { 2 * size + 2 } else { 2 * size + 3 }
}

pub spec fn letters_kept(before: [Letter], after: [Letter]) -> Int {
  claim 0 <= result <= before.size
  claim every i in 0..result { i < after.size and before[i] == after[i] }
  claim result == before.size or result == after.size or before[result] != after[result]

  range_list(0, before.size).find_where(i => i >= after.size or before[i] != after[i])
    else before.size
}

pub spec fn are_ranked(draft: Syllable, key: Char, found: [Syllable], scheme: Scheme) -> Bool {
  every j in 0..found.size {
    every i in 0..j {
      rank(draft, key, found[i], scheme) < rank(draft, key, found[j], scheme)
    }
  }
}

// One way to read a key: it turns the draft into the next one.
pub spec fn is_reading(draft: Syllable, key: Char, next: Syllable, scheme: Scheme) -> Bool {
  adds_mark(draft, key, next, scheme)
    or undoes_mark(draft, key, next, scheme)
    or is_shortcut(draft, key, next, scheme)
    or (extends(draft, next) and ends_with_key(next, key, draft.tone))
}

pub spec fn adds_mark(draft: Syllable, key: Char, next: Syllable, scheme: Scheme) -> Bool {
  sets_tone(draft, key, next, scheme)
    or any at in 0..draft.letters.size { adds_shape(draft, key, at, next, scheme) }
}

pub spec fn undoes_mark(draft: Syllable, key: Char, next: Syllable, scheme: Scheme) -> Bool {
  undoes_tone(draft, key, next, scheme)
    or any at in 0..draft.letters.size { undoes_shape(draft, key, at, next, scheme) }
}

pub spec fn sets_tone(draft: Syllable, key: Char, next: Syllable, scheme: Scheme) -> Bool {
  next.letters == draft.letters
    and scheme.tone_for(key) == next.tone
    and next.tone != draft.tone
    and draft.letters.any(letter => is_vowel(letter))
}

pub spec fn adds_shape(
  draft: Syllable,
  key: Char,
  at: Int,
  next: Syllable,
  scheme: Scheme,
) -> Bool {
  changes_only(draft.letters, at, next.letters)
    and next.letters.size == draft.letters.size
    and next.tone == draft.tone
    and scheme.shape_for(key, draft.letters[at]) == lower(next.letters[at])
}

pub spec fn undoes_tone(draft: Syllable, key: Char, next: Syllable, scheme: Scheme) -> Bool {
  draft.tone != :level
    and scheme.tone_for(key) == draft.tone
    and extends(draft, next)
    and ends_with_key(next, key, :level)
}

pub spec fn undoes_shape(
  draft: Syllable,
  key: Char,
  at: Int,
  next: Syllable,
  scheme: Scheme,
) -> Bool {
  changes_only(draft.letters, at, next.letters)
    and next.letters.size == draft.letters.size + 1
    and ends_with_key(next, key, draft.tone)
    and scheme.shape_for(key, draft.letters[at]) == lower(draft.letters[at])
    and next.letters[at] == without_shape(draft.letters[at])
}

pub spec fn is_shortcut(draft: Syllable, key: Char, next: Syllable, scheme: Scheme) -> Bool {
  extends(draft, next)
    and next.tone == draft.tone
    and scheme.shortcut_for(key) == lower(next.letters[draft.letters.size])
    and is_upper(next.letters[draft.letters.size]) == (key is 'A'..='Z')
}

// The letter at `at` changes, and keeps its case. The others stay as they are.
spec fn changes_only(before: [Letter], at: Int, after: [Letter]) -> Bool {
  0 <= at < before.size <= after.size
    and after[at] != before[at]
    and is_upper(after[at]) == is_upper(before[at])
    and every i in 0..before.size { i == at or after[i] == before[i] }
}

spec fn extends(draft: Syllable, next: Syllable) -> Bool {
  next.letters.size == draft.letters.size + 1
    and every i in 0..draft.letters.size { next.letters[i] == draft.letters[i] }
}

// The key is the last letter. If it has a mark, that replaces the tone.
spec fn ends_with_key(next: Syllable, key: Char, tone: Tone) -> Bool {
  next.letters.size > 0
    and next.letters[next.letters.size - 1] == without_tone(key)
    and next.tone == if tone_of(key) == :level { tone } else { tone_of(key) }
}

pub proof fn one_more_key(keys: [Char], at: Size, draft: Syllable, scheme: Scheme, tables: Tables) {
  require at < keys.size
  require every other: Syllable {
    make_draft(keys[..at], other, scheme, tables) == (other == draft)
  }

  claim every next: Syllable {
    make_draft(keys[..at + 1], next, scheme, tables)
      == is_best_reading(draft, keys[at], next, scheme, tables)
  }

  prove keys[..at + 1][..at] == keys[..at]
  prove make_draft(keys[..at], draft, scheme, tables)
  prove every next: Syllable {
    make_draft(keys[..at + 1], next, scheme, tables)
      == is_best_reading(draft, keys[at], next, scheme, tables)
  } by {
    unfold make_draft(keys[..at + 1], next, scheme, tables) 1
  }
}

// Once keys make no draft, no more keys can mend that.
pub proof fn stays_stuck(keys: [Char], size: Size, scheme: Scheme, tables: Tables) {
  require size <= keys.size
  require every draft: Syllable { not make_draft(keys[..size], draft, scheme, tables) }
  decreases keys.size
  claim every draft: Syllable { not make_draft(keys, draft, scheme, tables) }

  if size < keys.size { stays_stuck(keys[..keys.size - 1], size, scheme, tables) }
}
