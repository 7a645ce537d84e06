// Proposes the keys for a syllable.

import ./drafts
import ./foreign_words { ForeignWords, lowered }
import ./letters { Letter, has_shape, is_upper, unshaped, without_shape }
import ./scheme { Scheme }
import ./syllable { Syllable }
import ./tables { Tables }

// Each shape's key follows its letter, and the tone's key comes last. Those keys are capitals if
// the whole syllable is, as they would be with caps lock on.
pub fn usual_keys(goal: Syllable, scheme: Scheme, tables: Tables) -> List<Char> {
  has_caps_lock = goal.letters.all(letter => is_upper(letter))
  var keys = List<Char>()
  for at, letter in goal.letters {
    key = first_key(letter, scheme)
    keys.push(key)

    // If the key was taken for a mark, as the second o of xoong is, repeating it makes it a letter.
    if drafts.from_keys(keys, scheme, tables)?.letters.size != at + 1 { keys.push(key) }
    if scheme.shape_key(letter) is some(shape) { keys.push(cased(shape, has_caps_lock)) }
  }

  if goal.tone != :level {
    tone = scheme.tone_key(goal.tone) else panic("every scheme has a key for each mark")
    keys.push(cased(tone, has_caps_lock))
  }

  keys
}

fn first_key(letter: Letter, scheme: Scheme) -> Char {
  if not has_shape(letter) or scheme.shape_key(letter) is not none { return without_shape(letter) }
  key = scheme.shortcut_key(letter) else panic("every scheme has a key for each shaped letter")
  cased(key, is_upper(letter))
}

fn cased(key: Char, is_capital: Bool) -> Char {
  if is_capital { key.upper_ascii() } else { key }
}

const plain_keys = "abcdefghijklmnopqrstuvwxyz0123456789ABCDEFGHIJKLMNOPQRSTUVWXYZ"

// Lists other keys to try, for when the usual ones clash or are listed. If any plain keys that
// aren't listed type the syllable, then one of these does. They're its bare letters, which may come
// out as typed, and the shortest keys for each draft that has those letters, with any shapes and
// tone. Where those keys are listed, longer ones follow.
pub fn other_keys(
  goal: Syllable,
  scheme: Scheme,
  tables: Tables,
  listed: ForeignWords,
) -> List<List<Char>> {
  bare = unshaped(goal.letters)
  var found: List<List<Char>> = [bare.map(letter => Char(letter))]
  var seen = Set<Syllable>(), waiting = Deque<(Syllable, List<Char>)>()
  var near_listed = Set<(Syllable, List<Char>)>()
  waiting.push_back((Syllable { letters: [], tone: :level }, []))
  while waiting.pop_front() is some((draft, keys)) {
    if draft.letters.size == bare.size { found.push(keys) }
    for key in plain_keys.chars {
      next = drafts.after_key(draft, key, scheme, tables) else continue

      // No later key can remove a letter, or change more than its shape.
      is_on_course = unshaped(next.letters) == bare.first_items(next.letters.size)
      if not is_on_course or seen.has(next) { continue }

      // Keys that may end up as a listed word can't stand in for the draft's other keys, but only
      // for themselves in another case.
      longer = copy keys + [key]
      is_new = if listed.can_begin(longer) {
        near_listed.add((copy next, lowered(longer)))
      } else {
        seen.add(next)
      }

      if is_new { waiting.push_back((next, longer)) }
    }
  }

  found
}
