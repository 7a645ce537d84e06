import unicode

table combining_mark(tone: Tone) -> Str {
  :level => ""
  :acute => "\u{301}"
  :grave => "\u{300}"
  :hook  => "\u{309}"
  :tilde => "\u{303}"
  :dot   => "\u{323}"
}

// All of Vietnamese's letters come before U+2000.
fn all_letters() -> List<Letter> {
  var found = List<Letter>()
  for code in 0..0x2000 {
    if Char.of(u32(code)) is some(c) and Letter.of(c) is some(letter) { found.push(letter) }
  }

  found
}

expect all_letters().size == 2 * (26 + 7)
expect all_letters().count(letter => is_vowel(letter)) == 2 * 12

test "a toned vowel is the character that Unicode composes" {
  for vowel in all_letters().filter(letter => is_vowel(letter)) {
    for tone in Tone.all {
      expect "{with_tone(vowel, tone)}" == unicode.nfc("{vowel}{combining_mark(tone)}")
    }
  }
}

test "shapes and capitals agree with Unicode" {
  for letter in all_letters() {
    expect lower(letter) == unicode.lower_char(letter)
    expect upper(letter) == unicode.upper_char(letter)
    expect is_upper(letter) == unicode.is_upper(letter)

    // Unicode doesn't take đ apart.
    parts = unicode.nfd("{letter}").replace("đ", "d-").replace("Đ", "D-").char_list()
    expect without_shape(letter) == parts[0]
    expect has_shape(letter) == (parts.size > 1)
  }
}

test "the accents of other languages aren't tones" {
  c = each('ñ', 'ü', 'ç', 'ś', 'ά')
  expect tone_of(c) == :level and without_tone(c) == c and Letter.of(c) is none
}
