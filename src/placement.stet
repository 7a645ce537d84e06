// Says which vowel a tone mark belongs on, for claims to use. It shares no code with syllable.stet,
// which works that out, so that one slip can't change both.

import ./letters { Letter, is_vowel }
import ./syllable { Convention }

// Whether a convention puts the mark on this letter.
pub spec fn takes_the_mark(word: [Letter], at: Int, convention: Convention) -> Bool {
  any start in 0..=word.size {
    any end in 0..=word.size {
      are_the_vowels(word, start, end) and takes_it_among(word, start, end, at, convention)
    }
  }
}

// A syllable's vowels are the first run of them that's outside the onset. If it has none, all of it
// is the onset.
pub spec fn are_the_vowels(word: [Letter], start: Int, end: Int) -> Bool {
  0 <= start <= end <= word.size
    and (every at in 0..start { not is_vowel(word[at]) or is_onset_vowel(word, at) })
    and (every at in start..end { is_vowel(word[at]) and not is_onset_vowel(word, at) })
    and (end == word.size or (start < end and not is_vowel(word[end])))
}

spec fn is_onset_vowel(word: [Letter], at: Int) -> Bool {
  at == 1
    and word.size > 2
    and is_vowel(word[2])
    and (word[0], word[1]) is ('q' | 'Q', 'u' | 'U') | ('g' | 'G', 'i' | 'I')
}

spec fn takes_it_among(
  word: [Letter],
  start: Int,
  end: Int,
  at: Int,
  convention: Convention,
) -> Bool {
  if not (0 <= start <= at < end <= word.size) { return false }

  // việt, người
  if any i in start..end { is_shaped_vowel(word[i]) } {
    return is_shaped_vowel(word[at]) and every i in at + 1..end { not is_shaped_vowel(word[i]) }
  }

  // hoàn, là
  if end < word.size or end - start == 1 { return at == end - 1 }

  // hoà, khoẻ, thuý
  if convention == :modern and end - start == 2 and is_oa_oe_or_uy(word[start], word[start + 1]) {
    return at == end - 1
  }

  // hòa, mía, ngoài
  at == end - 2
}

spec fn is_oa_oe_or_uy(first: Letter, second: Letter) -> Bool {
  (first, second) is ('o' | 'O', 'a' | 'A' | 'e' | 'E') | ('u' | 'U', 'y' | 'Y')
}

spec fn is_shaped_vowel(letter: Letter) -> Bool {
  letter is 'ă' | 'â' | 'ê' | 'ô' | 'ơ' | 'ư' | 'Ă' | 'Â' | 'Ê' | 'Ô' | 'Ơ' | 'Ư'
}

// So the claims that use takes_the_mark leave no choice of where a mark goes.
pub proof fn only_one_letter_takes_it(word: [Letter], a: Int, b: Int, convention: Convention) {
  require takes_the_mark(word, a, convention), takes_the_mark(word, b, convention)
  claim a == b and is_vowel(word[a])
}
