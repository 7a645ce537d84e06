fn bracketed(text: Str) -> Text { replace_words(text, (word, at) => "[{at}:{word}]") }

expect bracketed("") == ""
expect bracketed("“chào”, a1-b\n") == "“[3:chào]”, [13:a1]-[16:b]\n"
expect bracketed("ho\u{300}a 日本") == "[0:ho\u{300}a] [6:日本]"

test "nothing is lost around the words" (text: Text) {
  expect replace_words(text, (word, _) => word) == text
}
