import viettone { BadEscapeKey, EscapeKey, Keyboard, Untypable, telex }

const plain = Keyboard { scheme: telex, convention: :traditional }

fn with_escape(key: Char = '\\', keyboard: Keyboard = plain) -> Keyboard {
  Keyboard { ..keyboard, escape: EscapeKey.new(key) }
}

fn check_types(keys: Str, text: Str, keyboard: Keyboard = with_escape()) {
  expect keyboard.compose(keys) == text
}

const punctuation = "!\"#$%&'()*+,-./:;<=>?@[\\]^_`\{|}~"

test "any ASCII punctuation may be the escape key" {
  key = each(punctuation.char_list())
  check_types("{key}list as{key}{key}", "list á{key}", with_escape(key))
}

test "any other character is refused, and named" {
  key = each('a', '7', ' ', '§', 'z', 'A', 'Z', '0', '9', '\u{7f}', '\t', 'đ', '\u{301}')
  expect EscapeKey.new(key) fails BadEscapeKey { key }
  expect "{BadEscapeKey { key }}".contains("'{key}'")
}

test "only the keyboard's own escape key escapes" {
  check_types(`~list C:\list a~~b`, `list C:\lít a~b`, with_escape('~'))
  check_types(`\list`, `\lít`, plain)
  expect plain.keystrokes("list") fails Untypable { word: "list" }
}

test "an escape before a word starts keeping, or stops it" {
  check_types(`Guwir \list ddeens \test@mail.com nhes`, "Gửi list đến test@mail.com nhé")
  check_types(`\https://docs.rs/list cos`, "https://docs.rs/list có")
  check_types(`(\test/\thuwr)`, "(test/thử)")
  check_types(`\as/\as/\as/as \3/as \日/as \hoà`, "as/á/as/as 3/as 日/as hoà")
}

test "any white space stops keeping, and nothing else does" {
  space = each(" \t\n\r\u{b}\u{c}\u{85}\u{a0}\u{1680}\u{2003}\u{2028}\u{202f}\u{3000}".char_list())
  check_types("\\list{space}list", "list{space}lít")

  gap = each("\u{200b}\u{feff}\u{1f}\u{0}🙂".char_list())
  check_types("\\list{gap}list", "list{gap}list")
}

test "two escapes type one, and an escape with no other use types itself" {
  check_types(`a\\b \\\list hoaf\\ 1 \ 2 \as\as`, `a\b \list hòa\ 1 \ 2 as\as`)
  check_types(`\\list \\\\list as\\\as \as\\as \as\\\as`, `\lít \\lít á\as as\as as\á`)
  check_types(`\,as \as\,as \as\ \`, `\,á as\,as as\ \`)
  check_types("\\\u{301}as \\ℹas", "\\\u{301}á \\ℹá")
}

test "an escape after a keycap is inside no word" {
  keycap = each("1\u{20e3}", "1\u{fe0f}\u{20e3}")
  check_types("{keycap}\\list", "{keycap}list")
  check_types("\\as{keycap}\\list", "as{keycap}lít")
  check_types("as{keycap}\\ as", "as{keycap}\\ á")
}
