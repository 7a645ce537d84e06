// Moves the tone marks of existing text.

import ./addresses { composed_stretches }
import ./letters { Tone, without_tone }
import ./syllable { Convention, carries, is_written }
import ./tables { Tables }
import ./words { add_replaced }

pub fn normalize(text: Str, convention: Convention, tables: Tables) -> Text {
  var output = ""
  output.reserve(text.size)
  for stretch in composed_stretches(text) {
    if stretch.is_address {
      output.add(stretch.text)
      continue
    }

    add_replaced(edit output, stretch.text, word => {
      // An ASCII word has no mark to move.
      if word.is_ascii() { return word }
      Text.from_chars(normalize_word(word.char_list(), convention, tables))
    })
  }

  output
}

pub fn normalize_word(word: [Char], convention: Convention, tables: Tables) -> List<Char> {
  // Only a mark moves: each letter stays, with its case and shape, and so does the tone.
  claim result.size == word.size
  claim every i in 0..word.size { without_tone(result[i]) == without_tone(word[i]) }
  claim result == word or any tone: Tone { carries(word, tone) and carries(result, tone) }

  // A valid syllable is always rewritten for the convention, and no other word is touched.
  claim if tables.recognize(word) is some(valid) {
    result == valid.write(convention) and is_written(result, valid, convention)
  } else {
    result == word
  }

  found = tables.recognize(word) else return word
  found.write(convention)
}

// Converting to one convention loses nothing that the other needs.
pub proof fn earlier_convention_is_forgotten(
  word: [Char],
  from: Convention,
  to: Convention,
  tables: Tables,
) {
  claim normalize_word(normalize_word(word, from, tables), to, tables)
    == normalize_word(word, to, tables)

  if tables.recognize(word) is some(valid) { syllable.reads_back(valid, from) }
}
