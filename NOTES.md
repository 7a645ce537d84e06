# Notes

## Open questions
1. With an escape key, which keys does a syllable in an address get if no ASCII keys type it, but
   typing leaves it unchanged? Elsewhere it's kept. The ticket gives it "today's keys" if they type it,
   and I don't count keeping as having keys. So it's its own keys, as it is with no escape key. Both
   type it exactly. It takes a scheme or a list that leaves a syllable with no keys.

## Rules that must always hold
1. A syllable that the package writes never has more than one tone mark.
2. The mark is on the vowel that my convention calls for, whenever I typed its key.
3. Normalizing only composes Vietnamese letters and moves the marks of valid syllables. No letter,
   capital or tone changes, and all else in my text comes back code point for code point.
4. Keys that form no valid syllable come out exactly as I typed them, unless an escape is among them.
5. Typing the keystrokes that I'm given brings back my text as normalized, addresses included, or I'm
   told which word can't be typed. I'm never told that of a word that my letters and digits can type.
   With an escape key, every text has keystrokes.
6. Typing a key at a time gives the same text as converting all the keys at once.
7. Keys with no escape among them give just what they give on a keyboard with no escape key.
8. A listed word, typed with no escape, comes out exactly as typed, all at once or a key at a time.
9. The keys of any other word type just what they type with no list.
10. Normalizing never changes an address.

## Other rules
- A word is a run of letters and digits in any script, with their combining marks. It's converted
  only if all of it is one syllable, so "3af9" and "Vieetjnam" stay as typed.
- An apostrophe ends a word, as any punctuation does. So "H'Mông" can be typed, and Telex turns "isn't"
  into "ín't".
- A word with two tone marks, such as "hóàn", is no syllable, and normalizing doesn't repair it.
- "gịa" is taken as a misplaced "giạ", just as "gìa" is taken as "già".
- Only a vowel has a tone mark, so ñ and ś aren't Vietnamese letters, and keep any marks that follow
  them as given. An n followed by a combining tilde is still composed, into ñ.
- A word may come straight after any emoji. A keycap such as 1️⃣, on any of 0 to 9, acts alike in every
  call with or without its U+FE0F. It's still a digit to the word before it, and never a key. The
  composer makes that word final at the keycap's U+20E3, unless an escape is holding it back. Then
  each of its code points is a key for backspace to take back.
- A mark goes on the last vowel that has a shape. With none, it goes on the last vowel if there's an
  ending or just one vowel, and otherwise on the last but one, apart from the modern oà, oè and uỳ.
- The u of qu and the i of gi belong to the onset if another vowel follows. So giếng splits as
  gi + ê + ng, and gìn as g + i + n.
- A table's entries may be in either case, composed or not, and so may a row's mentions of them.
  Unlike a text, an entry is put in NFC as a whole, so a Kelvin sign in one is read as k.
- A scheme's keys are ASCII letters or digits, in either case. It needs a key for each of the five
  marks and for each of ă, â, đ, ê, ô, ơ and ư.
- A mark's key may come anywhere after its letter, or for a tone after the first vowel. A later tone
  replaces an earlier one, and so does a later shape on the same letter.
- A key is tried as a mark, as taking its mark back and typing itself, as a shortcut, and as a letter.
  The first that can still lead to a valid spelling wins. So "xoong" is xông and "xooong" is xoong.
  A shape is tried on the last letter first, so "hoawc" is hoặc and "muaw" is mưa.
- A doubled key doesn't escape, so "ass" and "boss" stay as typed. So without an escape, Telex can't
  type "as" unless it's listed, nor accent a syllable such as "wê" even if the tables allow it, and
  "dd" alone stays "dd".
- One horn does for both letters of ươ when more letters follow: "thuowng" is thương, and "thuowr"
  is thuở. The horn isn't shared if the tables then refuse the word. In Telex, a w with nothing to
  change types ư.
- A key that already has accents types its letter and its tone, so "hòan" is typed as hoàn.
- A preview has accents while more letters and marks could make the word valid, even if the scheme has
  no key that could still add them. "vieet" shows as viêt, but is finished as vieet, since the
  standard tables allow only two tones before c, ch, p and t. A word that's already valid is shown
  as it would be finished.
- Keystrokes have each shape's key after its letter and the tone's key last. Those keys are capitals
  only if the whole syllable is. With no escape key, a word that's no syllable, such as "café", is its
  own keys.
- Keystrokes use a letter's shape key in preference to a shortcut, and otherwise the first key listed.
  If those keys don't type the syllable, it gets any other ASCII keys that do.
- The standard tables also allow ă and â alone, and the name Kạn. They allow a final k only after đă
  and lă, with no tone mark, the acute or the dot, as in Đăk Nông and Đắk Lắk.
- The standard rows allow k before every rhyme that begins with ô, as in Hồng Kông, so Telex turns
  "Kongo" into Kông. A k before a plain o is no syllable, so "kos" is previewed as kó, on its way to
  kố, but is finished as typed.

### Addresses
- A word in an address has the keys that it has elsewhere, if those type it exactly as given. Failing
  that, it's its own keys if typing leaves it unchanged, as it does any word with a combining mark.
  Otherwise it's untypable, or with an escape key is kept as given.
- Addresses are found in my text as I gave it, whatever the escape key. The end of one doesn't stop
  keeping, unless it's white space.

### The escape key, here `\`
- Two escapes in a row, paired from the left, type one, as ordinary punctuation. The other rules are
  for a single escape.
- An escape just before a word, and not inside one, is dropped. It starts keeping, or stops it. Any
  Unicode white space stops it too. Kept keys come out as typed, apart from this rule and the last.
- When I'm not keeping, an escape inside a word or at its end cuts the word. The escapes are dropped,
  and each piece is converted as a word by itself. A piece whose keys make only đ or Đ gives that,
  with any tables.
- If a cut word's letters then spell one syllable, which the tables allow with some tone, it has only
  the last of its tone marks, where my convention puts it.
- A cut word with a combining mark, even straight after an escape, comes out exactly as typed.
- Any other escape types itself, as ordinary punctuation. That includes one inside a kept word.
- A keycap ends its word, so an escape after it is inside no word, and `1️⃣\list` gives 1️⃣list. A cut
  word ends at a keycap's U+20E3 even if an escape comes just before that.
- Backspace takes back an escape, or any key since, as if it was never pressed. Finishing stops keeping.
- A preview follows the typing rules. But a word or piece at the cursor that isn't kept is shown as
  any unfinished word is, and such a piece of only đ as đ. The piece before a final escape is
  finished, so `vieet\` shows as vieet.
- Keystrokes double each escape character in my text.
- They cut an accented word that's no syllable into pieces with ASCII keys, if that types it where it
  stands. Each piece's keys type just that piece, and a syllable has its usual keys. The first piece
  is the longest that lets the rest be typed, then the second, and so on.
- Only a lone đ or Đ ends in an escape. Before an escape character it can't, so it's its own key.
- Any other word has the keys that it has with no escape key, or if it has none is kept, as normalized.
- Keystrokes start keeping only just before a word that needs it, and stop it only just before a word
  whose keys differ from the word.

### The list of foreign words
- An entry is one or more ASCII letters or digits. Any other is refused, and the error names the first.
  Repeats are allowed, and so are words that would stay as typed anyway.
- A scheme has one list, so giving it another replaces the first.
- A word matches only as a whole, and whatever the case of its keys or of the entry.
- While an unfinished word's keys are a listed word, the preview shows them as typed. After another key
  or a backspace, the word is judged afresh from all of its keys.
- Neither a cut word nor its pieces are looked up, in typing, previews or keystrokes. So with `tree`
  listed, the keys of trêé are still `tree\es`. Two escapes cut nothing, so `tree\\` gives `tree\`.
- A listed word is its own keystrokes, strict or lossy, even if it's a syllable such as "xoong". It
  needs no escape, and neither starts keeping nor stops it.
- A syllable whose usual keys are listed gets the shortest other ASCII keys that type it and aren't
  listed, with or without an escape key. They may look odd, as `treefz` does for trê. If all of its keys
  are listed, it's untypable, or with an escape key is kept.
- A long text that repeats such syllables gets its keystrokes about as fast as it does with no list.
- Normalizing and splitting ignore the list.
