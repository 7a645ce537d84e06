import unicode
import viettone { Convention, Keyboard, Scheme, Untypable, normalize, telex, vni }

const telex_keyboard = Keyboard { scheme: telex, convention: :traditional }
const vni_keyboard = Keyboard { scheme: vni, convention: :modern }

expect telex_keyboard.keystrokes("Tiếng Việt, được chứ?") == "Tieengs Vieetj, dduwowcj chuws?"
expect vni_keyboard.keystrokes("Tiếng Việt, được chứ?") == "Tie6ng1 Vie6t5, d9u7o7c5 chu71?"
expect telex_keyboard.keystrokes("ĐƯỜNG Đà xoóng thuở") == "DDUWOWNGF Ddaf xooongs thuowr"
expect telex_keyboard.keystrokes("hòa hoà hoa\u{300}") == "hoaf hoaf hoaf"
expect telex_keyboard.keystrokes("Windows café 100đ") == "Windows café 100đ"

test "a word that would be typed as another is reported" {
  expect telex_keyboard.keystrokes("tốt as is") fails Untypable { word: "as" }
  expect vni_keyboard.keystrokes("giấy A4") fails Untypable { word: "A4" }
  expect telex_keyboard.keystrokes("hóàn") fails Untypable { word: "hóàn" }
  expect telex_keyboard.keystrokes_lossy("tốt as is") == "toots as is"
}

test "a letter with only a shortcut is typed by it" {
  scheme = Scheme.new(
    tones: [('5', :grave), ('6', :hook), ('7', :tilde), ('8', :acute), ('9', :dot)],
    shapes: [],
    shortcuts: [('1', 'ă'), ('2', 'â'), ('3', 'ê'), ('4', 'ô'), ('z', 'đ'), ('w', 'ư'), ('j', 'ơ')],
  )

  keyboard = Keyboard { scheme, convention: :modern }
  expect keyboard.keystrokes("Đường Việt") == "Zwjng5 Vi3t9"

  // A digit has no capital.
  expect keyboard.keystrokes("Ăn") fails Untypable { word: "Ăn" }
}

const fragments = " | |.|đ|qu|gi|Th|n|c|s|w|1|o|a|u|y|ò|À|ý|ơ|ừ|ườ|iệ|òa|uý|\u{301}|ñ"

test "keystrokes bring the text back" (picks: List<u8>, is_telex: Bool, convention: Convention) {
  keyboard = Keyboard { scheme: if is_telex { telex } else { vni }, convention }
  choices = fragments.split_text("|")
  text = picks.map(pick => choices[Int(pick) % choices.size]).join("")
  keys = keyboard.keystrokes(text) catch e {
    expect unicode.nfc(text).contains(e.word)
    expect keyboard.tables.split(e.word) is none and keyboard.compose(e.word) != e.word
    return
  }

  expect keyboard.compose(keys) == normalize(text, convention, keyboard.tables)
  expect keyboard.keystrokes_lossy(text) == keys
}
