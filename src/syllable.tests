fn syllable(word: Str) -> Syllable { read(word.char_list()) else panic("not a syllable") }

fn rewritten(word: Str, convention: Convention) -> Text {
  Text.from_chars(syllable(word).write(convention))
}

fn divided(word: Str) -> Text {
  parts = syllable(word).parts()
  "{parts.onset}-{parts.vowels}-{parts.ending}"
}

expect syllable("Nghiệp").parts() == Parts { onset: "Ngh", vowels: "iê", ending: "p", tone: :dot }
expect divided("ở") == "-ơ-"
expect divided("khuỷu") == "kh-uyu-"
expect divided("đ") == "đ--"
expect divided("") == "--"

test "qu and gi are onsets only before another vowel" {
  expect divided("quán") == "qu-a-n"
  expect divided("QUÝ") == "QU-Y-"
  expect divided("giữa") == "gi-ưa-"
  expect divided("giếng") == "gi-ê-ng"
  expect divided("gì") == "g-i-"
  expect divided("gìn") == "g-i-n"
}

test "the conventions agree on most syllables" {
  words =
    "à mía của tài máy kẹo cứu mười rượu thuở tiếng chuyện khuấy tuổi huế hoàn hoặc khoét huỳnh"
      + " ngoài xoáy ngoẻo khuỷu xoóng quà quý quẻ quỳnh già gì gìn giúp NGƯỜI Ấy ba"

  convention = each(Convention.all)
  for word in words.words() { expect rewritten(word, convention) == word }
}

test "the conventions differ on a final oa, oe or uy" {
  (traditional, modern) = each(("hòa", "hoà"), ("khỏe", "khoẻ"), ("THÚY", "THUÝ"), ("Ủy", "Uỷ"))
  expect rewritten(traditional, :modern) == modern
  expect rewritten(modern, :traditional) == traditional
}

test "a misplaced mark is moved" {
  (wrong, right) = each(("qúa", "quá"), ("gìa", "già"), ("hòan", "hoàn"), ("ngừơi", "người"))
  expect rewritten(wrong, each(Convention.all)) == right
}

expect read("hóàn".char_list()) is none
expect read("a1".char_list()) is none
