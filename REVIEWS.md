# Reviews

## 2027-01-09, at f1aa070
**No bug found.** All of this went through the public calls, from a separate program.

- A new model of NOTES.md agreed with the package in about 6 million checks of typing, the composer,
  previews, normalizing and typing keystrokes back. They used Telex, VNI, random schemes whose keys
  clash, standard and random tables, both conventions, three escape keys or none, and lists that take
  syllables' usual keys. The texts had mixed case, misplaced and combining marks, keycaps and other
  scripts. A separate search found no keys for the syllables that were called untypable, up to eight
  for each keyboard. 100,000 runs of keys and backspaces gave the same text as `compose`.
- By hand: most of the ticket's cases, refused entries and escape keys, gi and qu, ươ and uơ, xoong,
  names, addresses and paths.
- Size: 2 million characters of prose take about a second or less in each call, but see 5. Odd words
  of 80,000 characters take under 0.3 s in keystrokes. Previewing after each key of an 8,000-key word
  takes under 3 s in all.

### For the owner to decide
These follow the written rules, but could hurt a user.
1. **Normalizing changes some foreign words and names,** taking them for syllables with a misplaced
   mark. In the traditional convention `Noé più caí Huá xià` becomes `Nóe pìu cái Húa xìa`. Their
   keystrokes type the changed words too, with no error, even with an escape key. The list can't
   protect them, and README.md's limits don't mention it.
2. **Normalizing changes addresses.** `https://vi.example/wiki/Khánh_Hoà` becomes `…/Khánh_Hòa`, which
   is another address.
3. **The real word gịa is respelled.** `giặt gịa` is normalized to `giặt giạ`, and its keystrokes type
   that. Giạ is another word.
4. **Telex converts more English than "most foreign words survive" may suggest,** since a later tone
   key replaces an earlier one and a shape's key may come late. `Paris USA there was doesn't` gives
   `Pái ÚA thể ứa doén't`. The list refuses `doesn't`, so a user has to think of listing `doesn`.
5. **A syllable whose usual keys are listed is searched for again each time it occurs.** With `nghieeng`
   listed, the keystrokes of 10,000 nghiêng take 5 s. With 20,000 random entries and `tree`, those of
   1.6 million characters of prose took 9 s, and 0.5 s with no list.
6. **A listed word can take all of a syllable's keys** (see the open question in NOTES.md). In Telex
   without its z, listing `tree` makes trê untypable.
