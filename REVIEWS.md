# Reviews

## 2027-01-09, at f1aa070
**No bug found.** All of this went through the public calls, from a separate program.

- A new model of NOTES.md agreed with the package in about 6 million checks of typing, the composer,
  previews, normalizing and typing keystrokes back. They used Telex, VNI, random schemes whose keys
  clash, standard and random tables, both conventions, three escape keys or none, and lists that take
  syllables' usual keys. The texts had mixed case, misplaced and combining marks, keycaps and other
  scripts. A separate search found no keys for the syllables that were called untypable, up to eight
  for each keyboard. 100,000 runs of keys and backspaces gave the same text as `compose`.
- By hand: most of the ticket's cases, refused entries and escape keys, gi and qu, ươ and uơ, xoong,
  names, addresses and paths.
- Size: 2 million characters of prose take about a second or less in each call, but see 5. Odd words
  of 80,000 characters take under 0.3 s in keystrokes. Previewing after each key of an 8,000-key word
  takes under 3 s in all.

### For the owner to decide
These follow the written rules, but could hurt a user.
1. **Normalizing changes some foreign words and names,** taking them for syllables with a misplaced
   mark. In the traditional convention `Noé più caí Huá xià` becomes `Nóe pìu cái Húa xìa`. Their
   keystrokes type the changed words too, with no error, even with an escape key. The list can't
   protect them, and README.md's limits don't mention it.
2. **Normalizing changes addresses.** `https://vi.example/wiki/Khánh_Hoà` becomes `…/Khánh_Hòa`, which
   is another address.
3. **The real word gịa is respelled.** `giặt gịa` is normalized to `giặt giạ`, and its keystrokes type
   that. Giạ is another word.
4. **Telex converts more English than "most foreign words survive" may suggest,** since a later tone
   key replaces an earlier one and a shape's key may come late. `Paris USA there was doesn't` gives
   `Pái ÚA thể ứa doén't`. The list refuses `doesn't`, so a user has to think of listing `doesn`.
5. **A syllable whose usual keys are listed is searched for again each time it occurs.** With `nghieeng`
   listed, the keystrokes of 10,000 nghiêng take 5 s. With 20,000 random entries and `tree`, those of
   1.6 million characters of prose took 9 s, and 0.5 s with no list.
6. **A listed word can take all of a syllable's keys** (see the open question in NOTES.md). In Telex
   without its z, listing `tree` makes trê untypable.

## 2027-01-09, at 4bfc0a3
**No bug found.** The last review used a model and generated input. This one used real text and the
ways that a program would use the package, from separate programs that added it with `stet add`.

- Real text: 1.4 million characters of Vietnamese translations of software. Typing their keystrokes
  gave back the normalized text, all at once and a key at a time, in Telex and VNI, with each of six
  escape keys, and with no list or one of 9,353 words. The decomposed text had the same keystrokes.
  Normalizing moved only oa, oe and uy, apart from the transliterations siá and Nóoc. The accented
  one-syllable words that the tables refused were typos, abbreviations, or foreign names and words.
- Typists' habits: 73,000 ways to key 2,106 syllables from that text and the real-words test, with
  marks in any order, one horn for ươ, w for ư, and capitals. Each gave its syllable.
- The list: with those syllables' keys listed, three rounds over, their new keys still typed them, and
  none of those ways was shorter. A list of 20,000 works in a `const`, and one keyboard served 64 tasks.
- "Unchanged, at the same speed": with no list, the answers on the real text were those of d665656,
  from before the list. Typing, previews and keystrokes took under 1% more instructions.
- Tables that are empty, repeated, malformed, widened for names, or have 5,040 rows. README.md's four
  examples pass. Texts of 100,000 to 600,000 characters, made of marks, escapes, đ or Chinese, took
  about a second or less in each call.

### For the owner to decide
These follow the written rules, but could hurt a user. The last review's points still stand.
1. **VNI drops the digits of codes,** since a later tone key replaces an earlier one and 0 removes it.
   `A320 U23 CO2 i10` gives `A Ủ CÒ i`. In A and i, no accent is left to show that anything was converted.
   Telex's z does the same to `Marz`, which gives `Ma`. README.md's limits have no example in VNI.
2. **README.md's escape key `\` breaks Windows paths,** though it's offered for addresses. `C:\Users\an`
   gives `C:Users\an`, and `\C:\Users\an` gives `C:Usersan`. Each backslash has to be doubled.
3. **The common spellings Đăk and Lăk are no syllables,** since the standard tables allow a final k only
   with the acute or the dot. `DDawk Noong` gives `DDawk Nông`. With no escape key, the keystrokes of
   `Đăk Nông` are `Đăk Noong`, with no error, though an ASCII keyboard can't type them.
