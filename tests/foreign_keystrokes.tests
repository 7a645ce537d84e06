import viettone { Keyboard, Scheme, Untypable, normalize, telex, vni }

fn listing(words: [Str] = ["list", "test", "TREE"], scheme: Scheme = telex) -> Keyboard {
  Keyboard { scheme: scheme.with_foreign_words(words), convention: :traditional }
}

fn with_escape(keyboard: Keyboard = listing()) -> Keyboard {
  Keyboard { ..keyboard, scheme: keyboard.scheme.with_escape('\\') }
}

fn check_keys(text: Str, keys: Str, keyboard: Keyboard = listing()) {
  expect keyboard.keystrokes(text) == keys and keyboard.keystrokes_lossy(text) == keys
  expect keyboard.compose(keys) == normalize(text, keyboard.convention, keyboard.tables)
}

test "a listed word is its own keystrokes" {
  keyboard = each(listing(), with_escape())
  check_keys("Gửi list đến test@mail.com", "Guwir list ddeens test@mail.com", keyboard)
  check_keys("List LIST lIsT (tree)", "List LIST lIsT (tree)", keyboard)
  check_keys("giấy A4", "gia6y1 A4", listing(["a4"], vni))
}

test "a listed word is its own keystrokes even if it's a syllable with other keys" {
  check_keys("xoong Xoong boong", "xoong Xoong booong", listing(["xoong"]))
}

test "a word that isn't listed is still untypable" {
  expect listing().keystrokes("rest") fails Untypable { word: "rest" }
  expect listing().keystrokes_lossy("list rest thử") == "list rest thuwr"
}

test "a listed word neither starts keeping nor stops it" {
  check_keys("test/thử", "test/thuwr", with_escape())
  check_keys("rest/test/thử", `\rest/test/\thuwr`, with_escape())
  check_keys(`rest/xoong list\`, `\rest/xoong list\\`, with_escape(listing(["xoong", "list"])))
}

test "a cut word has the keys that it has with no list" {
  keyboard = with_escape(listing(["tree", "xoong", "list", "es", "dd"]))
  check_keys("trêé xoongé listé đ 100đ", `tree\es xooong\es li\st\es dd\ 100\dd`, keyboard)
}
