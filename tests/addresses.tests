import viettone { Convention, Keyboard, Untypable, normalize, standard_tables, telex }

const plain = Keyboard { scheme: telex, convention: :traditional }

fn with_escape(keyboard: Keyboard = plain, key: Char = '\\') -> Keyboard {
  Keyboard { ..keyboard, scheme: keyboard.scheme.with_escape(key) }
}

fn normalized(text: Str, convention: Convention = :traditional) -> Text {
  normalize(text, convention, standard_tables)
}

fn check_keys(text: Str, keys: Str, keyboard: Keyboard) {
  expect keyboard.keystrokes(text) == keys and keyboard.keystrokes_lossy(text) == keys
  expect keyboard.compose(keys) == normalized(text, keyboard.convention)
}

test "normalizing moves no mark in an address" {
  expect normalized("Hoà: https://vi.example/wiki/Khánh_Hoà Hoà")
    == "Hòa: https://vi.example/wiki/Khánh_Hoà Hòa"

  expect normalized("Hòa: https://vi.example/wiki/Khánh_Hòa Hòa", :modern)
    == "Hoà: https://vi.example/wiki/Khánh_Hòa Hoà"
}

test "an address runs from :// to white space, a quote or an angle bracket" {
  expect normalized(`<a href="http://x.vn/Hoà">Hoà</a> <ftp://x.vn/qúa>qúa`)
    == `<a href="http://x.vn/Hoà">Hòa</a> <ftp://x.vn/qúa>quá`

  expect normalized("Hoà://Hoà www.x.vn/Hoà hoà/thuý") == "Hòa://Hoà www.x.vn/Hòa hòa/thúy"
}

test "no letter in an address is composed" {
  text = "http://x.vn/Ha\u{300} Ha\u{300}"
  expect normalized(text) == "http://x.vn/Ha\u{300} Hà"
  check_keys(text, "http://x.vn/Ha\u{300} Haf", each(plain, with_escape()))
}

test "a word of an address that typing would respell is untypable, or is kept" {
  text = "https://x.vn/Khánh_Hoà Hoà"
  expect plain.keystrokes(text) fails Untypable { word: "Hoà" }
  expect plain.keystrokes_lossy(text) == "https://x.vn/Khanhs_Hoà Hoaf"
  check_keys(text, `https://x.vn/Khanhs_\Hoà Hoaf`, with_escape())

  modern = Keyboard { ..plain, convention: :modern }
  check_keys(text, "https://x.vn/Khanhs_Hoaf Hoaf", each(modern, with_escape(modern)))
}

test "typing takes no notice of addresses" {
  expect each(plain, with_escape()).compose("https://x.vn/Hoaf") == "https://x.vn/Hòa"
}
