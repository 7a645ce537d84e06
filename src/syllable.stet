// Splits a syllable into its parts, and decides which vowel carries its tone.

import ./letters { Letter, Tone, has_shape, is_vowel, lower, tone_of, with_tone, without_tone }
import ./placement { are_the_vowels, takes_the_mark }

// The conventions differ only on oa, oe and uy at the end of a syllable. The traditional one writes
// hòa, khỏe and thúy, and the modern one writes hoà, khoẻ and thuý.
pub type Convention = traditional | modern

// A syllable, or the start of one, which the tables may or may not allow. The tone belongs to the
// whole of it, and only gets a place when it's written, so there's nowhere to keep a second mark.
pub data Syllable { letters: List<Letter>, tone: Tone }
  where tone == :level or letters.any(letter => is_vowel(letter))

// The parts keep their capitals and shapes, and have no tone mark.
pub data Parts { onset: Text, vowels: Text, ending: Text, tone: Tone }

// Reads a word in composed form, wherever its mark is. Returns none if it has a second tone mark,
// or anything but letters.
pub fn read(word: [Char]) -> Syllable? {
  claim if result is some(syllable) { spells(word, syllable) }
  claim if result is none {
    not has_at_most_one_mark(word) or any c in word { Letter.of(without_tone(c)) is none }
  }

  var found = List<Letter>(), tone = Tone.level
  for at, c in word {
    invariant found.size == at and every i in 0..at { found[i] == without_tone(word[i]) }
    invariant carries(word[..at], tone)

    found.push(try Letter.of(without_tone(c)))
    if tone_of(c) != :level {
      if tone != :level { return none }
      tone = tone_of(c)
    }
  }

  Syllable { letters: found, tone }
}

pub fn Syllable.write(self, convention: Convention) -> List<Char> {
  claim is_written(result, self, convention)
  claim if @tone != :level {
    tone_of(result[tone_position(@letters, convention)]) == @tone
  }

  var word: List<Char> = @letters.map(letter => Char(letter))
  if @tone != :level {
    at = tone_position(@letters, convention)
    word[at] = with_tone(@letters[at], @tone)
  }

  word
}

pub fn Syllable.parts(self) -> Parts {
  claim has_parts(self, result)

  (start, end) = vowel_span(@letters)
  Parts {
    onset: Text.from_chars(@letters[..start]),
    vowels: Text.from_chars(@letters[start..end]),
    ending: Text.from_chars(@letters[end..]),
    tone: @tone,
  }
}

// Returns where the vowels start and end.
fn vowel_span(word: [Letter]) -> (Size, Size) {
  claim are_the_vowels(word, result.0, result.1)

  first = word.find_where(letter => is_vowel(letter)) else return (word.size, word.size)
  start = if onset_has_vowel(word) { 2 } else { first }
  length = word[start..].find_where(letter => not is_vowel(letter)) else (word.size - start)
  (start, start + length)
}

// The u of qu and the i of gi belong to the onset, unless there's no other vowel, as in gì and gìn.
fn onset_has_vowel(word: [Letter]) -> Bool {
  word.size > 2
    and is_vowel(word[2])
    and (lower(word[0]), lower(word[1])) is ('q', 'u') | ('g', 'i')
}

fn tone_position(word: [Letter], convention: Convention) -> Size {
  require word.any(letter => is_vowel(letter))
  claim vowel_span(word).0 <= result < vowel_span(word).1 and is_vowel(word[result])
  claim takes_the_mark(word, result, convention)

  (start, end) = vowel_span(word)
  vowels = word[start..end]

  // Taking the last shaped vowel puts the mark on the ơ of ươ.
  if vowels.find_last_where(vowel => has_shape(vowel)) is some(at) { return start + at }
  if end < word.size or vowels.size == 1 { return end - 1 }
  if convention == :modern and is_disputed(vowels) { end - 1 } else { end - 2 }
}

fn is_disputed(vowels: [Letter]) -> Bool {
  vowels.size == 2 and (lower(vowels[0]), lower(vowels[1])) is ('o', 'a' | 'e') | ('u', 'y')
}

pub proof fn reads_back(syllable: Syllable, convention: Convention) {
  claim read(syllable.write(convention)) == syllable
}

// The conventions agree, except on an oa, oe or uy that ends the syllable. There the traditional
// mark is on the first of the two letters, and the modern one is on the second.
pub proof fn conventions_differ_only_on_final_pairs(word: [Letter]) {
  require word.any(letter => is_vowel(letter))

  spec start = vowel_span(word).0
  spec end = vowel_span(word).1
  spec traditional = tone_position(word, :traditional)
  spec modern = tone_position(word, :modern)
  claim if end == word.size
      and end - start == 2
      and (lower(word[start]), lower(word[start + 1])) is ('o', 'a') | ('o', 'e') | ('u', 'y') {
    traditional == start and modern == start + 1
  } else {
    traditional == modern
  }
}

pub spec fn has_at_most_one_mark(word: [Char]) -> Bool {
  every i in 0..word.size {
    every j in 0..i { tone_of(word[i]) == :level or tone_of(word[j]) == :level }
  }
}

// The word has this tone's mark once, and no other. The level tone has no mark.
pub spec fn carries(word: [Char], tone: Tone) -> Bool {
  has_at_most_one_mark(word)
    and (every c in word { tone_of(c) == :level or tone_of(c) == tone })
    and (tone == :level or any c in word { tone_of(c) == tone })
}

// The word has the syllable's letters and tone, with the mark in any place.
pub spec fn spells(word: [Char], syllable: Syllable) -> Bool {
  word.size == syllable.letters.size
    and (every i in 0..word.size { without_tone(word[i]) == syllable.letters[i] })
    and carries(word, syllable.tone)
}

// The word has the syllable's letters and tone, with the mark where the convention puts it.
pub spec fn is_written(word: [Char], syllable: Syllable, convention: Convention) -> Bool {
  spells(word, syllable) and every at in 0..word.size {
    tone_of(word[at]) == :level or takes_the_mark(syllable.letters, at, convention)
  }
}

// The parts are the syllable's letters, cut before and after its vowels, and its tone.
pub spec fn has_parts(syllable: Syllable, parts: Parts) -> Bool {
  word = syllable.letters
  parts.tone == syllable.tone and any start in 0..=word.size {
    any end in start..=word.size {
      are_the_vowels(word, start, end)
        and parts.onset == Text.from_chars(word[..start])
        and parts.vowels == Text.from_chars(word[start..end])
        and parts.ending == Text.from_chars(word[end..])
    }
  }
}
