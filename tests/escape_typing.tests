import viettone { BadEscapeKey, Composer, Ending, Keyboard, Onset, Tables, Untypable, Vowels }
import viettone { telex, vni }
import ./helpers { check_types, press_all, telex_keyboard, traditional, with_escape }

const punctuation = "!\"#$%&'()*+,-./:;<=>?@[\\]^_`\{|}~"

test "any ASCII punctuation may be the escape key" {
  key = each(punctuation.char_list())
  check_types("{key}list as{key}{key}", "list á{key}", with_escape(key: key))
}

test "any other character is refused, and named" {
  key = each('a', '7', ' ', '§', 'z', 'A', 'Z', '0', '9', '\u{7f}', '\t', 'đ', '\u{301}')
  expect telex.with_escape(key) fails BadEscapeKey { key }
  expect "{BadEscapeKey { key }}".contains("'{key}'")
}

test "only the keyboard's own escape key escapes" {
  check_types(`~list C:\list a~~b`, `list C:\lít a~b`, with_escape(key: '~'))
  check_types(`\list`, `\lít`, telex_keyboard)
  expect telex_keyboard.keystrokes("list") fails Untypable { word: "list" }
}

test "a keyboard still has just the three fields that a user's pattern may list" {
  Keyboard { scheme, convention, tables } = with_escape()
  check_types(`\list`, "list", Keyboard { scheme, convention, tables })
}

test "an escape before a word starts keeping, or stops it" {
  check_types(`Guwir \list ddeens \test@mail.com nhes`, "Gửi list đến test@mail.com nhé")
  check_types(`\https://docs.rs/list cos`, "https://docs.rs/list có")
  check_types(`(\test/\thuwr)`, "(test/thử)")
  check_types(`\as/\as/\as/as \3/as \日/as \hoà`, "as/á/as/as 3/as 日/as hoà")
}

test "any white space stops keeping, and nothing else does" {
  space = each(" \t\n\r\u{b}\u{c}\u{85}\u{a0}\u{1680}\u{2003}\u{2028}\u{202f}\u{3000}".char_list())
  check_types("\\list{space}list", "list{space}lít")

  gap = each("\u{200b}\u{feff}\u{1f}\u{0}🙂".char_list())
  check_types("\\list{gap}list", "list{gap}list")
}

test "two escapes type one, and an escape with no other use types itself" {
  check_types(`a\\b \\\list hoaf\\ 1 \ 2 \as\as`, `a\b \list hòa\ 1 \ 2 as\as`)
  check_types(`\\list \\\\list as\\\as \as\\as \as\\\as`, `\lít \\lít á\as as\as as\á`)
  check_types(`\,as \as\,as \as\ \`, `\,á as\,as as\ \`)
  check_types("\\\u{301}as \\ℹas", "\\\u{301}á \\ℹá")
}

test "a Windows path needs each backslash doubled, or another escape key" {
  check_types(`C:\Users\an`, `C:Users\an`)
  check_types(`C:\\Users\\an`, `C:\Users\an`)
  check_types(`~C:\Users\list`, `C:\Users\list`, with_escape(key: '~'))
}

test "an escape after a keycap is inside no word" {
  keycap = each("1\u{20e3}", "1\u{fe0f}\u{20e3}")
  check_types("{keycap}\\list", "{keycap}list")
  check_types("\\as{keycap}\\list", "as{keycap}lít")
  check_types("as{keycap}\\ as", "as{keycap}\\ á")

  cut = keycap.replace("\u{20e3}", "\\\u{20e3}")
  check_types("{cut}as", "{cut}á")
}

test "an escape in a word cuts it into pieces" {
  check_types(`Kr\oong moo\ddun N\DD-CP H\DD\ND 100\dd dd\/c`, "Krông môđun NĐ-CP HĐND 100đ đ/c")
  check_types(`gia6y1 \A4, D9\H`, "giấy A4, ĐH", with_escape(traditional(vni)))
  check_types(`a\s list\ loo\gics as\日\af vieet\x as\\\`, `as lít lôgíc á日à vieetx á\\`)
}

test "only a piece of a cut word gives a lone đ" {
  check_types(`dd\ Dd\ dD\ đ\ dd dd\\ \dd\ ddd\ ddx\`, `đ Đ đ đ dd dd\ dd\ ddd ddx`)
}

test "a cut word that spells one syllable has only its last mark, in its place" {
  modern = with_escape(Keyboard { ..telex_keyboard, convention: :modern })
  check_types(`hos\afn hof\a oo\too \hòa`, "hoàn hoà ôtô hòa", modern)
  check_types(`ho\af HOF\AS\N q\us\a gif\a`, "hòa HOÁN quá già")

  // The tables allow these letters, though not with this tone.
  check_types(`hof\at hos\af\t hóàt\ vi\ee\t`, "hoàt hoàt hoàt viêt")

  // These letters spell no syllable.
  check_types(`as\af hof\a\x hof\a\1`, "áà hòax hòa1")
}

test "a cut word with a combining mark comes out as typed" {
  keys = each("af\\\u{301}", "af\\\u{301}\\as", "a\u{301}\\dd\\", "dd\\1\u{20e3}")
  check_types("{keys} as", "{keys} á")
  check_types(keys, keys)

  // In a kept word the escape is punctuation, so the mark is in no word.
  check_types("\\as\\\u{301}\\as", "as\\\u{301}á")
}

test "a cut word follows the keyboard's tables, which needn't have a đ" {
  vowels = [Vowels { letters: "oa", endings: [""] }, Vowels { letters: "o", endings: [""] }]
  tables = Tables.new([Onset { letters: "kr" }], vowels, [Ending { letters: "" }])
  own = with_escape(Keyboard { scheme: telex, convention: :modern, tables })
  check_types(`krof\a hò\a x\as 100\dd`, "kroà hòa xas 100đ", own)

  var composer = Composer.new(own)
  expect press_all(edit composer, `100\dd`) == "" and composer.preview() == "100đ"
}

test "a preview follows the rules, with the word or piece at the cursor unfinished" {
  (keys, shown) = each(
    (`\`, `\`),
    (`\\`, `\`),
    (`\list,`, "list,"),
    (`\vieet`, "vieet"),
    (`Kr\oot`, "Krôt"),
    (`oot\oot`, "ootôt"),
    (`Kr\oot\`, "Kroot"),
    (`Kr\oot,`, "Kroot,"),
    (`\as,\vieet`, "as,viêt"),
    (`vieet\\vieet`, `vieet\viêt`),
    (`N\DD`, "NĐ"),
    (`hof\an`, "hoàn"),
    ("af\\\u{301}", "af\\\u{301}"),
  )

  var composer = Composer.new(with_escape())
  expect press_all(edit composer, keys) == "" and composer.preview() == shown
}

test "after an escape, only white space makes anything final" {
  var composer = Composer.new(with_escape())
  expect press_all(edit composer, "as,\\list,1\u{20e3}") == "á,"
  expect composer.press('\u{a0}') == "list,1\u{20e3}\u{a0}" and composer.preview() == ""
  expect press_all(edit composer, `\list,`) == "" and composer.press(' ') == "list, "
  expect press_all(edit composer, "list,") == "lít,"
}

test "backspace takes back any unfinished key, as if it was never pressed" {
  var composer = Composer.new(with_escape()), shown = List<Text>()
  expect press_all(edit composer, `list\`) == ""
  expect composer.backspace() and composer.preview() == "lít"
  expect composer.press(',') == "lít,"

  expect press_all(edit composer, `as\\\as,`) == ""
  while composer.backspace() { shown.push(composer.preview()) }
  expect shown == [`á\as`, `á\a`, `á\\`, `á\`, "á", "á", "a", ""]
}

test "finishing stops keeping" {
  var composer = Composer.new(with_escape())
  expect press_all(edit composer, `\a`) == "" and composer.finish() == "a"
  expect press_all(edit composer, "as ") == "á "
}
