import viettone { Ending, Keyboard, Onset, Scheme, Tables, Vowels, vni }
import ./helpers { check_keys, traditional, with_escape }
import ./schemes { digit_shapes, digit_tones }

test "words that need no escape have their usual keys" {
  check_keys("", "")
  check_keys("Hoà bình, Windows 日本語 Müller!", "Hoaf binhf, Windows 日本語 Müller!")
}

test "each escape character is doubled" {
  check_keys(`\list`, `\\\list`)
  check_keys(`hòa\bình \\ as\as\`, `hoaf\\binhf \\\\ \as\\as\\`)
  check_keys(`C:\Users\an`, `C:\\Users\\an`)
  check_keys(`~list C:\a`, `~~~list C:\a`, with_escape(key: '~'))
  check_keys("a\\\u{301}", "a\\\\\u{301}")
}

test "keeping starts and stops as late as it can" {
  check_keys("test/thử", `\test/\thuwr`)
  check_keys("test@mail.com", `\test@mail.com`)
  check_keys("hóàn Müller", `\hóàn Müller`)
  check_keys("an.test.an.list.xoong.an.as as", `an.\test.an.list.\xooong.an.\as \as`)
  check_keys("as\u{a0}thử as\u{200b}thử", "\\as\u{a0}thuwr \\as\u{200b}\\thuwr")
}

test "keeping may start and stop straight after a keycap" {
  keycap = each("1\u{20e3}", "1\u{fe0f}\u{20e3}")
  check_keys("{keycap}as.{keycap}thử", "{keycap}\\as.{keycap}\\thuwr")
}

// A digit has no capital, so this can't type Ă, and has to search for the key of Đ.
fn digit_shortcut_keyboard() -> Keyboard {
  shapes = digit_shapes.filter(pair => pair.1 is not 'ă' | 'đ')
  scheme = Scheme.new(digit_tones, shapes, shortcuts: [('8', 'ă'), ('9', 'đ'), ('z', 'đ')])
  with_escape(traditional(scheme))
}

test "a kept word is normalized" {
  check_keys("ho\u{301}a\u{300}n", `\hóàn`)
  check_keys("HÒĂNG", `\HOẰNG`, digit_shortcut_keyboard())
}

test "an accented word that's no syllable is cut into pieces" {
  check_keys("Krông môđun NĐ-CP HĐND 100đ đ/c", `Kr\oong moo\ddun N\DD-CP H\DD\ND 100\dd dd\/c`)
  check_keys("giấy A4, ĐH", `gia6y1 \A4, D9\H`, with_escape(traditional(vni)))
  check_keys("Krông Păk, ĐăkNông", `Kr\oong P\aw\k, Ddawk\Noong`)
  check_keys("café lôgíc", `ca\f\es loo\gics`)
  check_keys("cafe\u{301} test/Krông", `ca\f\es \test/\Kr\oong`)
  check_keys("ĐH 100đ", `Z\H 100\9`, digit_shortcut_keyboard())
}

test "each piece's keys type just that piece" {
  check_keys("ddé hàt viêt xoongé", `d\des haf\t vi\ee\t xooong\es`)

  // The keys of hoà would type hòa.
  check_keys("hòax hoàx", `hoaf\x ho\af\x`)
}

test "a piece is shorter if that lets the rest be typed" {
  // A lone w would type ư.
  check_keys("áiw tuosiwé", `as\iw tuos\iw\es`)
}

test "a piece with keys for marks ends where they last typed no syllable" {
  check_keys("awawtsé", `awawt\ses`)
}

test "a word that no pieces type is its own keys, or is kept" {
  check_keys("wé hòat Zoé日 é\u{332}x", "wé hòat Zoé日 é\u{332}x")
  check_keys("hóàn hòas", `\hóàn hoaf\s`)
  check_keys("ĂĂ", "ĂĂ", digit_shortcut_keyboard())
}

test "a lone đ isn't cut if an escape character follows it" {
  check_keys(`đ\a`, `đ\\a`)
  check_keys(`Đ \đ NĐ\ as/đ\ as/đ/as`, `DD\ \\dd\ N\DD\\ \as/đ\\ \as/\dd\/\as`)
}

test "pieces follow the keyboard's tables, which needn't have a đ or a vowel alone" {
  tables = Tables.new(
    [Onset { letters: "kr" }, Onset { letters: "w" }],
    [Vowels { letters: "ô", endings: ["ng"] }, Vowels { letters: "ê", endings: [""] }],
    [Ending { letters: "" }, Ending { letters: "ng" }],
  )

  own = Keyboard { ..with_escape(), tables }
  check_keys("Krông 100đ ddđ listkrê listé", `Kroong 100\dd d\d\dd list\kree listé`, own)
}

test "a long word is cut in time" {
  check_keys("é".repeat(2_000) + "x", `es\`.repeat(2_000) + "x")
  check_keys("x".repeat(20_000) + "é", "x".repeat(20_000) + `\es`)
  check_keys("w" + "é" + "x".repeat(20_000), "w" + "é" + "x".repeat(20_000))

  // From each a, all the keys up to the é type one letter.
  check_keys("aw".repeat(5_000) + "é", `a\w` + "aw".repeat(4_999) + `\es`)
}
