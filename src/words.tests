fn bracketed(text: Str) -> Text { replace_words(text, word => "[{word}]") }

expect bracketed("") == ""
expect bracketed("“chào”, a1-b\n") == "“[chào]”, [a1]-[b]\n"
expect bracketed("ho\u{300}a 日本") == "[ho\u{300}a] [日本]"
expect bracketed("a1\u{20e3}b2\u{fe0f}\u{20e3}c") == "[a1\u{20e3}][b2\u{fe0f}\u{20e3}][c]"

test "nothing is lost around the words" (text: Text) {
  expect replace_words(text, word => word) == text
}
