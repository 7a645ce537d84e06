// Finds where to cut an accented word that's no syllable, so that ASCII keys type it.

import ./drafts
import ./keyboard { Keyboard }
import ./keys_for_word { KeyFinder, are_ascii }
import ./letters { Letter, without_tone }
import ./syllable { Syllable }
import ./tables { Tables }
import ./typing_cut_words { compose_cut_word }

// Returns the pieces' keys, with escapes between them. The first piece is the longest that lets the
// rest be typed, then the second, and so on.
pub fn cut_keys(word: [Char], escape: Char, edit finder: KeyFinder) -> List<Char>? {
  claim if result is some(keys) {
    compose_cut_word(keys, escape, finder.keyboard, :finished) == word
  }

  keyboard = finder.keyboard
  if are_ascii(word) or keyboard.tables.recognize(word) is not none { return none }
  if word.any(c => c > '\u{7f}' and Letter.of(without_tone(c)) is none) { return none }

  ends = piece_ends(word, edit finder)
  var keys = List<Char>(), start = 0
  while start < word.size {
    end = try ends[start]
    if start > 0 { keys.push(escape) }
    keys.append(finder.piece_keys(word[start..end]) else panic("each piece has keys"))
    start = end
  }

  // A lone đ has no other piece to be cut from.
  if word.size == 1 { keys.push(escape) }

  // Joining the pieces may move or drop a mark, as it does in hóàn.
  if compose_cut_word(keys, escape, keyboard, :finished) == word { keys } else { none }
}

// Where a word's pieces end. It's filled in from the end of the word, so it always knows which
// rests can be typed.
type CutPlan {
  // For each place, where its longest piece ends, or none if the rest can't be typed from there.
  ends: List<Int?>,
  // The furthest place whose rest can be typed, with nothing but ASCII on the way there.
  furthest: Int?,
  // For a place and a draft, the start of the long piece that got there with that draft.
  seen: Map<(Int, Syllable), Int> = Map(),
}

fn piece_ends(word: [Char], edit finder: KeyFinder) -> List<Int?> {
  var plan = CutPlan { ends: List<Int?>.filled(word.size, none), furthest: word.size }
  plan.ends.push(word.size)
  for start in reverse 0..word.size {
    if word[start] > '\u{7f}' { plan.furthest = none }
    limit = start + short_size(word[start..], finder.keyboard.tables)
    end = plan.long_end(word, start, limit, finder.keyboard)
      else plan.short_end(word, start, limit, edit finder)
    plan.ends[start] = end
    if end is not none and plan.furthest is none { plan.furthest = start }
  }

  plan.ends
}

// A piece that's longer than this isn't a syllable, and isn't the two keys of a đ.
fn short_size(rest: [Char], tables: Tables) -> Int {
  var begun = List<Letter>()
  for c in rest {
    letter = Letter.of(without_tone(c)) else break
    if not tables.can_begin(copy begun + [letter]) { break }
    begun.push(letter)
  }

  min(max(begun.size, 2), rest.size)
}

fn CutPlan.short_end(self, word: [Char], start: Int, limit: Int, edit finder: KeyFinder) -> Int? {
  for end in reverse start + 1..=limit {
    if @ends[end] is not none and finder.piece_keys(word[start..end]) is not none { return end }
  }

  none
}

// A long piece has to be its own keys, so they mustn't type a syllable. They're read just once,
// since trying each end in turn would take minutes for a word that has thousands of mark keys.
fn CutPlan.long_end(edit self, word: [Char], start: Int, limit: Int, keyboard: Keyboard) -> Int? {
  furthest = try @furthest
  if furthest <= limit { return none }

  tables = keyboard.tables
  var draft = drafts.from_keys(word[start..limit], keyboard.scheme, tables) else return furthest
  var best: Int? = none
  for end in limit + 1..=furthest {
    draft = drafts.after_key(draft, word[end - 1], keyboard.scheme, tables) else return furthest

    // From here on, these keys do what they did for the other piece.
    other = @seen.get_or_insert((end, copy draft), start)
    if other != start {
      return if @ends[other] is some(last) and last >= end { last } else { best }
    }

    is_syllable = drafts.completions(draft).any(candidate => tables.allows(candidate))
    if @ends[end] is not none and not is_syllable { best = end }
  }

  best
}
