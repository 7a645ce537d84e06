import viettone { EscapeKey, Keyboard, Scheme, normalize, telex, vni }

fn with_escape(scheme: Scheme = telex, key: Char = '\\') -> Keyboard {
  Keyboard { scheme, convention: :traditional, escape: EscapeKey.new(key) }
}

fn check_keys(text: Str, keys: Str, keyboard: Keyboard = with_escape()) {
  expect keyboard.keystrokes(text) == keys and keyboard.keystrokes_lossy(text) == keys
  expect keyboard.compose(keys) == normalize(text, keyboard.convention, keyboard.tables)
}

test "words that need no escape have their usual keys" {
  check_keys("", "")
  check_keys("Hoà bình, Windows 日本語 Müller!", "Hoaf binhf, Windows 日本語 Müller!")
}

test "each escape character is doubled" {
  check_keys(`\list`, `\\\list`)
  check_keys(`hòa\bình \\ as\as\`, `hoaf\\binhf \\\\ \as\\as\\`)
  check_keys(`~list C:\a`, `~~~list C:\a`, with_escape(key: '~'))
  check_keys("a\\\u{301}", "a\\\\\u{301}")
}

test "keeping starts and stops as late as it can" {
  check_keys("test/thử", `\test/\thuwr`)
  check_keys("test@mail.com", `\test@mail.com`)
  check_keys("hóàn Müller", `\hóàn Müller`)
  check_keys("an.test.an.list.xoong.an.as as", `an.\test.an.list.\xooong.an.\as \as`)
  check_keys("as\u{a0}thử as\u{200b}thử", "\\as\u{a0}thuwr \\as\u{200b}\\thuwr")
}

test "keeping may start and stop straight after a keycap" {
  keycap = each("1\u{20e3}", "1\u{fe0f}\u{20e3}")
  check_keys("{keycap}as.{keycap}thử", "{keycap}\\as.{keycap}\\thuwr")
}

// A digit has no capital, so this can't type Ă, and has to search for the key of Đ.
fn shortcut_scheme() -> Scheme {
  Scheme.new(
    tones: [('1', :acute), ('2', :grave), ('3', :hook), ('4', :tilde), ('5', :dot)],
    shapes: [('6', 'â'), ('6', 'ê'), ('6', 'ô'), ('7', 'ơ'), ('7', 'ư')],
    shortcuts: [('8', 'ă'), ('9', 'đ'), ('z', 'đ')],
  )
}

test "a kept word is normalized" {
  check_keys("ho\u{301}a\u{300}n", `\hóàn`)
  check_keys("HÒĂNG", `\HOẰNG`, with_escape(shortcut_scheme()))
}
