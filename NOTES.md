# Notes

## Open questions
There are none.

## Rules that must always hold
1. A syllable that the package writes never has more than one tone mark.
2. The mark is on the vowel that my convention calls for, whenever I typed its key.
3. Normalizing only composes Vietnamese letters and moves the marks of valid syllables, and does neither
   in an address. No letter, capital or tone changes, and all else in my text comes back code point for
   code point.
4. A listed word, and keys that form no valid syllable, come out exactly as I typed them, unless an
   escape is among them.
5. Any other keys with no escape among them type just what they type with no list and no escape key.
6. Typing the keystrokes that I'm given brings back my text as normalized, addresses included, or I'm
   told which word can't be typed. I'm never told that of a word that my letters and digits can type.
   With an escape key, every text has keystrokes.
7. Typing a key at a time gives the same text as converting all the keys at once.

## Other rules
These are the rules that neither SPEC.md nor README.md gives. The escape key here is `\`.

### Words and syllables
- A word is a run of letters and digits in any script, with their combining marks. It's converted
  only if all of it is one syllable, so "3af9" and "Vieetjnam" stay as typed.
- A word may come straight after any emoji. A keycap such as 1️⃣, on any of 0 to 9, acts alike in every
  call with or without its U+FE0F. It's a digit to the word before it, and never a key. Its U+20E3 ends
  that word, even straight after an escape, so `1️⃣\list` gives 1️⃣list. The composer makes the word
  final there, unless an escape is holding it back. Then each of the keycap's code points is a key for
  backspace to take back.
- Only a vowel has a tone mark, so ñ and ś aren't Vietnamese letters, though an n followed by a
  combining tilde is composed into ñ.
- A mark goes on the last vowel that has a shape. With none, it goes on the last vowel if there's an
  ending or just one vowel, and otherwise on the last but one, apart from the modern oà, oè and uỳ.
- The u of qu and the i of gi belong to the onset if another vowel follows. So giếng splits as
  gi + ê + ng, and gìn as g + i + n.

### Tables and schemes
- Unlike a text, a table's entry is put in NFC as a whole, so a Kelvin sign in one is read as k. So is
  a row's mention of an entry.
- The standard tables allow ă and â alone, and the name Kạn. They allow k before every rhyme that begins
  with ô, but not before a plain o. They allow a final k only after đă and lă, with no tone mark, the
  acute or the dot, as in Đăk Nông and Đắk Lắk.
- A scheme's keys are ASCII letters or digits, in either case. It needs a key for each of the five
  marks and for each of ă, â, đ, ê, ô, ơ and ư.
- A scheme has one list, so giving it another replaces the first.

### Typing
- A mark's key may come anywhere after its letter, or for a tone after the first vowel. A later shape on
  the same letter replaces an earlier one.
- A key is tried as a mark, as taking its mark back and typing itself, as a shortcut, and as a letter.
  The first that can still lead to a valid spelling wins. So "xoong" is xông and "xooong" is xoong.
  A shape is tried on the last letter first, so "hoawc" is hoặc and "muaw" is mưa.
- One horn does for both letters of ươ when more letters follow: "thuowng" is thương, and "thuowr"
  is thuở. The horn isn't shared if the tables then refuse the word.
- In Telex, a w with nothing to change types ư, and doubling it doesn't undo that. So without an escape,
  Telex can't accent a syllable such as "wê", even if the tables allow it.
- A key that already has accents types its letter and its tone, so "hòan" is typed as hoàn.

### Typing escapes
- Escapes in a row are paired from the left, and the one that a pair types is ordinary punctuation. So
  is a single escape that neither cuts a word nor starts or stops keeping, such as one inside a kept word.
- An escape starts or stops keeping only if it isn't inside a word. Any Unicode white space stops
  keeping too, and so does finishing.
- A piece of a cut word whose keys make only đ or Đ gives that, with any tables, though the word "dd"
  stays "dd".
- A cut word's pieces spell one syllable if the tables allow their letters with some tone. A combining
  mark counts as part of a cut word even straight after an escape.
- The list has no say in a cut word or its pieces, in previews and keystrokes as in typing. So with
  `tree` listed, the keys of trêé are `tree\es`. Two escapes cut nothing, so `tree\\` gives `tree\`.

### Previews
- A preview has accents while more letters and marks could make the word valid, even if the scheme has
  no key that could still add them. "vieet" shows as viêt, but is finished as vieet, since the
  standard tables allow only two tones before c, ch, p and t. So too "kos" shows as kó, on its way to kố.
- Among escapes, a preview follows the typing rules. But a word or piece at the cursor that isn't kept is
  shown as any unfinished word is, and such a piece of only đ as đ. The piece before a final escape is
  finished, so `vieet\` shows as vieet.

### Keystrokes
- A syllable's usual keys have each shape's key after its letter and the tone's key last. Those keys are
  capitals only if the whole syllable is. A letter's shape key is used in preference to a shortcut, and
  otherwise the scheme's first key for it.
- If the usual keys are listed or don't type the syllable, it gets the shortest other ASCII keys that
  type it and aren't listed. A syllable with no such keys is untypable.
- A listed word is its own keys, even if it's a syllable such as "xoong". So is a word that's no
  syllable, such as "café", unless typing would change it, which makes it untypable.
- A word in an address has the keys that it has elsewhere, if those type it exactly as given. Failing
  that, it's its own keys if typing leaves it unchanged, with or without an escape key. That includes any
  word with a combining mark, and a syllable that has no ASCII keys. Otherwise it's untypable.

### Keystrokes with an escape key
- Each escape character in my text is doubled. Addresses are found in the text as I gave it, before that.
- An accented word that's no syllable is cut into pieces with ASCII keys, rather than being its own keys,
  if that types it where it stands. Each piece's keys type just that piece, and a syllable has its usual
  keys. The first piece is the longest that lets the rest be typed, then the second, and so on.
- Only a lone đ or Đ ends in an escape. Before an escape character it can't, so it's its own key.
- Any other word that would be untypable is kept, as normalized, or in an address as given.
- Keeping starts only just before a word that needs it, and is stopped only just before a word whose
  keys differ from the word.
