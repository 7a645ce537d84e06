fn bracketed(text: Str) -> Text { replace_words(text, word => "[{word}]") }

expect bracketed("") == ""
expect bracketed("“chào”, a1-b\n") == "“[chào]”, [a1]-[b]\n"
expect bracketed("ho\u{300}a 日本") == "[ho\u{300}a] [日本]"
expect bracketed("a1\u{20e3}b2\u{fe0f}\u{20e3}c") == "[a1\u{20e3}][b2\u{fe0f}\u{20e3}][c]"

test "nothing is lost around the words" (text: Text) {
  expect replace_words(text, word => word) == text
}

test "taking a word at a time finds the same words" (picks: List<u8>) {
  choices = "a1 ,ℹ日\u{301}\u{fe0f}\u{20e3}".char_list()
  text = Text.from_chars(picks.map(pick => choices[Int(pick) % choices.size]))
  var found = ""
  var rest: Str = text
  while first_word(rest) is some((gap, word, after)) {
    found.add("{gap}[{word}]")
    rest = after
  }

  expect found + rest == bracketed(text)
}
