import viettone { Ending, Keyboard, Onset, Scheme, Tables, Vowels }
import ./helpers { telex_keyboard, vni_keyboard }

fn typed(keys: Str) -> Text { telex_keyboard.compose(keys) }

expect typed("Tieengs Vieetj raats ddepj, phair khoong?\n") == "Tiếng Việt rất đẹp, phải không?\n"

expect vni_keyboard.compose("Tie6ng1 Vie6t5 d9u7o7c5 ye6u, na8m 2027")
  == "Tiếng Việt được yêu, năm 2027"

expect typed("") == ""

test "the convention decides where the mark goes" {
  expect typed("hoaf khoer thuys hoanf quys") == "hòa khỏe thúy hoàn quý"
  expect vni_keyboard.compose("hoa2 khoe3 thuy1 hoan2 quy1") == "hoà khoẻ thuý hoàn quý"
}

test "a mark's key may come anywhere after its letter" {
  expect typed(each("vieetj", "vieejt", "vijeet", "vietej", "vietje")) == "việt"
  expect typed(each("dduwowngf", "dduowngf", "dduwongf", "dduwongwf", "duongwfd", "ddwowfng"))
    == "đường"
}

test "a shape goes on the letter that makes a valid syllable" {
  expect typed("muaw hoawcj quawng cuuws ruouwj giuwx") == "mưa hoặc quăng cứu rượu giữ"
  expect typed("thuowr thuowng quowr quowts") == "thuở thương quở quớt"
  expect typed("ngoeor ngoaos") == "ngoẻo ngoáo"
}

test "a later mark replaces an earlier one" {
  expect typed("toansf toansz hocfj aawn hoow") == "toàn toan học ăn hơ"
}

test "a repeated key is a letter where that makes a valid syllable" {
  expect typed("xoong xooong sooocs") == "xông xoong soóc"
}

test "letters keep their case, whatever the case of a mark's key" {
  expect typed("DDUWOWNGF Ddaf NawxNG vieEtJ Wng") == "ĐƯỜNG Đà NẵNG việt Ưng"
}

test "keys that already have accents join in" {
  expect typed("hòan viêtj đuwowcj hóàn") == "hoàn việt được hoàn"
}

test "a k may come before ô, but not before a plain o" {
  expect typed("Hoongf Koong, Pa Koo, soong Koon") == "Hồng Kông, Pa Kô, sông Kôn"
  expect typed("Hong Kong, Kon Tum, kos") == "Hong Kong, Kon Tum, kos"
  expect typed("Kongo Congo") == "Kông Công"
}

test "keys that form no syllable come out as typed" {
  keys = "Windows software address class off boss ass keep book part hocf dd www zz 3af9 vieetj1"
    + " café hoas\u{300} 日本語 🙂"

  expect typed(keys) == keys
  expect vni_keyboard.compose("mp3 a11 h2o 1a win10") == "mp3 a11 h2o 1a win10"
}

test "an apostrophe ends a word" { expect typed("H'Moong isn't") == "H'Mông ín't" }

test "the digit on a keycap isn't taken for a key" {
  keys = each("so1\u{fe0f}\u{20e3}", "so1\u{20e3}")
  expect vni_keyboard.compose(keys) == keys
}

test "the user's own scheme and tables are followed" {
  scheme = Scheme.new(
    tones: [('1', :grave), ('2', :acute), ('3', :dot), ('4', :tilde), ('r', :hook)],
    shapes: [('q', 'â'), ('q', 'ê'), ('q', 'ô'), ('q', 'đ'), ('v', 'ă'), ('v', 'ơ')],
    shortcuts: [('7', 'ư')],
  )

  tables = Tables.new(
    [Onset { letters: "kr" }, Onset { letters: "k" }],
    [Vowels { letters: "ô", endings: ["ng"] }, Vowels { letters: "ư", endings: ["", "r"] }],
    [Ending { letters: "" }, Ending { letters: "ng" }, Ending { letters: "r" }],
  )

  keyboard = Keyboard { scheme, tables, convention: :modern }
  expect keyboard.compose("Kroqng1 k7r k7rr toqng1") == "Krồng kử kưr toqng1"
}
