# Notes

## Open questions
- **Should existing text with two tone marks on one syllable, such as "hóàn", be repaired?** The spec
  says both that a syllable never has two marks and that no tone is changed. Dropping either mark
  would be a guess, so such a word doesn't count as a syllable, and normalizing leaves it alone.
- **Should a doubled key escape, as it does in many input methods, where "ass" gives "as"?** The spec
  says that keys which form no syllable come out exactly as typed, so here it gives "ass". The price
  is that Telex can't type the word "as", and that "dd" alone stays "dd", since "đ" is no syllable.

## Rules that must always hold
1. A syllable that the package writes never has more than one tone mark.
2. The mark is on the vowel that my convention calls for, whenever I typed its key.
3. Changing convention only moves marks. No letter, capital or tone of my text changes.
4. Keys that form no valid syllable come out exactly as I typed them.
5. Typing the keystrokes that I'm given for a text brings that text back, or I'm told which word can't
   be typed.
6. Typing a key at a time gives the same text as converting all the keys at once.
