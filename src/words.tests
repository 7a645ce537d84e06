fn replaced(text: Str, replacement: fn(Str) -> Text) -> Text {
  var output = ""
  add_replaced(edit output, text, replacement)
  output
}

fn bracketed(text: Str) -> Text { replaced(text, word => "[{word}]") }

expect bracketed("") == ""
expect bracketed("“chào”, a1-b\n") == "“[chào]”, [a1]-[b]\n"
expect bracketed("ho\u{300}a 日本") == "[ho\u{300}a] [日本]"
expect bracketed("a1\u{20e3}b2\u{fe0f}\u{20e3}c") == "[a1\u{20e3}][b2\u{fe0f}\u{20e3}][c]"

test "nothing is lost around the words" (text: Text) { expect replaced(text, word => word) == text }

// A plain model, which returns what's before the first word, that word, and what's after it.
fn first_word(text: Str) -> (Str, Str, Str)? {
  (gap, rest) = unicode.split_prefix_where(text, c => place_of(c, none) == :outside)
  if rest.is_empty() { return none }

  var end = 0
  var previous: Char? = none
  for c in rest.chars {
    place = place_of(c, previous)
    if place != :outside { end += c.utf8_size() }
    if place != :inside { break }
    previous = c
  }

  (gap, rest[..end], rest[end..])
}

test "taking a word at a time finds the same words" (picks: List<u8>) {
  choices = "a1 ,ℹ日\u{301}\u{fe0f}\u{20e3}".char_list()
  text = Text.from_chars(picks.map(pick => choices[Int(pick) % choices.size]))
  var found = "", tails = List<Text>()
  var rest: Str = text
  while first_word(rest) is some((gap, word, after)) {
    found.add("{gap}[{word}]")
    tails.push(after)
    rest = after
  }

  expect found + rest == bracketed(text)

  var walked = List<Text>()
  walk(text, token => {
    if token is :word(_, after) { walked.push(after) }
  })

  expect walked == tails
}
