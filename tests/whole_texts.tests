// The claims are about one word. These tests build texts from words whose results are known, so
// that they don't depend on the package to say where a word ends.

import unicode
import viettone { Composer, Keyboard, Untypable, normalize, standard_tables, telex }
import ./helpers { check_types, press_all }

const keyboard = Keyboard { scheme: telex, convention: :modern }

// Each of the last six would have a syllable in it, if it were cut at the wrong place.
table Word       | keys: Str      | modern: Str    | traditional: Str {
  nothing        | ""             | ""             | ""
  disputed       | "Hoaf"         | "Hoà"          | "Hòa"
  shaped         | "dduwowcj"     | "được"         | "được"
  foreign        | "Windows"      | "Windows"      | "Windows"
  digit          | "af3òa"        | "af3òa"        | "af3òa"
  thai_digit     | "af๓òa"        | "af๓òa"        | "af๓òa"
  chinese        | "af日òa"       | "af日òa"       | "af日òa"
  spacing_mark   | "af\u{903}òa"  | "af\u{903}òa"  | "af\u{903}òa"
  enclosing_mark | "af\u{20dd}òa" | "af\u{20dd}òa" | "af\u{20dd}òa"
  underline      | "af\u{332}òa"  | "af\u{332}òa"  | "af\u{332}òa"
}

// NFKC would change the last four, and NFC the last two.
const gaps = " \t\r\n\u{0},.-_'/@’…\u{200b}🙂\u{a0}™\u{37e}\u{2000}".char_list()

data Sample { keys: Text = "", modern: Text = "", traditional: Text = "", decomposed: Text = "" }

fn sample(pieces: [(Word, u8)], last: Word) -> Sample {
  var text = Sample {}
  for (word, pick) in pieces { text.add(word, "{gaps[Int(pick) % gaps.size]}") }
  text.add(last, "")
  text
}

fn Sample.add(edit self, word: Word, gap: Str) {
  @keys.add(word.keys + gap)
  @modern.add(word.modern + gap)
  @traditional.add(word.traditional + gap)
  @decomposed.add(unicode.nfd(word.traditional) + gap)
}

fn check_every_call(text: Sample) {
  check_types(text.keys, text.modern, keyboard)
  for written in [text.modern, text.traditional, text.decomposed] {
    expect normalize(written, :modern, standard_tables) == text.modern
    expect normalize(written, :traditional, standard_tables) == text.traditional
    expect keyboard.keystrokes(written) == text.keys
    expect keyboard.keystrokes_lossy(written) == text.keys
  }
}

test "each gap ends a word, and is kept" {
  check_every_call(sample([(each(Word.all), u8(each(0..gaps.size)))], :disputed))
}

test "a word may come straight after an emoji" {
  emoji = each("❤\u{fe0f}", "✔\u{fe0f}", "ℹ\u{fe0f}", "1\u{fe0f}\u{20e3}", "1\u{20e3}")
  var text = Sample {}
  text.add(:nothing, emoji)
  text.add(:disputed, "")
  check_every_call(text)
}

fn chars_with(property: Str) -> List<Char> {
  ranges = unicode.property_ranges(property) else panic("no such property")
  var found = List<Char>()
  for range in ranges.chunks(2) {
    for code in range[0]..=range[1] { found.push(Char.of(u32(code)) else panic("no character")) }
  }

  found
}

test "every emoji is a gap between words" {
  for c in chars_with("Emoji") {
    // A digit is an emoji only on a keycap, which still counts as a digit to the word before it.
    emoji = if c.is_digit() { " {c}\u{fe0f}\u{20e3}" } else { "{c}\u{fe0f}" }
    var text = Sample {}
    text.add(:shaped, emoji)
    text.add(:disputed, "")
    check_every_call(text)
  }
}

test "a combining mark belongs to what's before it, and never to the next word" {
  base = each("", " ", "❤", "#\u{fe0f}")
  for mark in chars_with("Combining_Mark") {
    var text = Sample {}
    text.add(:nothing, "{base}{mark}")
    text.add(:disputed, "")
    check_every_call(text)

    // A word that has such a mark is no syllable, and stays in one piece.
    expect keyboard.compose("af{mark}af") == "af{mark}af"
  }
}

test "each word of a text is handled by itself" (pieces: List<(Word, u8)>, last: Word) {
  check_every_call(sample(pieces, last))
}

test "a long text, and a long word, are handled to the end" {
  check_every_call(sample(List.filled(5_000, (Word.disputed, u8(0))), :shaped))

  long = "hoaf".repeat(5_000)
  check_every_call(Sample { keys: long, modern: long, traditional: long, decomposed: long })
  expect keyboard.compose("hoa" + "fs".repeat(5_000)) == "hoá"
}

test "keys that aren't converted aren't composed either" {
  keys = "cafe\u{301} ho\u{300}a"
  expect keyboard.compose(keys) == keys

  var composer = Composer.new(keyboard)
  typed = press_all(edit composer, keys)
  expect typed + composer.preview() == keys and typed + composer.finish() == keys
}

test "the first untypable word is named, wherever it is" {
  text = each("as", "as is", "tốt, as", "tốt as tốt is")
  expect keyboard.keystrokes(text) fails Untypable { word: "as" }
  expect keyboard.keystrokes_lossy(text) == text.replace("tốt", "toots")
}

expect "{Untypable { word: "as" }}" == "\"as\" can't be typed with this key scheme"
