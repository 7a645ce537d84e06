fn bracketed(text: Str) -> Text { replace_words(text, word => "[{word}]") }

expect bracketed("") == ""
expect bracketed("“chào”, a1-b\n") == "“[chào]”, [a1]-[b]\n"
expect bracketed("ho\u{300}a 日本") == "[ho\u{300}a] [日本]"

test "nothing is lost around the words" (text: Text) {
  expect replace_words(text, word => word) == text
}
