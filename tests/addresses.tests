import random
import viettone { Convention, Keyboard, Untypable, normalize, standard_tables, vni }
import ./helpers { check_keys, listing, telex_keyboard, traditional, with_escape }
import ./schemes { f_shortcut_scheme }

fn normalized(text: Str, convention: Convention = :traditional) -> Text {
  normalize(text, convention, standard_tables)
}

test "normalizing moves no mark in an address" {
  expect normalized("Hoà: https://vi.example/wiki/Khánh_Hoà Hoà")
    == "Hòa: https://vi.example/wiki/Khánh_Hoà Hòa"

  expect normalized("Hòa: https://vi.example/wiki/Khánh_Hòa Hòa", :modern)
    == "Hoà: https://vi.example/wiki/Khánh_Hòa Hoà"
}

test "an address runs from :// to white space, a quote or an angle bracket" {
  expect normalized(`<a href="http://x.vn/Hoà">Hoà</a> <ftp://x.vn/qúa>qúa`)
    == `<a href="http://x.vn/Hoà">Hòa</a> <ftp://x.vn/qúa>quá`

  expect normalized("Hoà://Hoà www.x.vn/Hoà hoà/thuý") == "Hòa://Hoà www.x.vn/Hòa hòa/thúy"
}

test "an address takes in what follows it up to a space, even another address" {
  expect normalized("(https://x.vn/a),Hoà https://x.vn/Khánh Hoà")
    == "(https://x.vn/a),Hoà https://x.vn/Khánh Hòa"

  expect normalized("https://a.vn/?u=http://b.vn/Hoà thuý@x.vn")
    == "https://a.vn/?u=http://b.vn/Hoà thúy@x.vn"
}

test "no letter in an address is composed" {
  text = "http://x.vn/Ha\u{300} Ha\u{300}"
  expect normalized(text) == "http://x.vn/Ha\u{300} Hà"
  check_keys(text, "http://x.vn/Ha\u{300} Haf", each(telex_keyboard, with_escape()))
}

test "a word of an address that typing would respell is untypable, or is kept" {
  text = "https://x.vn/Khánh_Hoà Hoà"
  expect telex_keyboard.keystrokes(text) fails Untypable { word: "Hoà" }
  expect telex_keyboard.keystrokes_lossy(text) == "https://x.vn/Khanhs_Hoà Hoaf"
  check_keys(text, `https://x.vn/Khanhs_\Hoà Hoaf`, with_escape())

  modern = Keyboard { ..telex_keyboard, convention: :modern }
  check_keys(text, "https://x.vn/Khanhs_Hoaf Hoaf", each(modern, with_escape(modern)))
}

test "a code in an address is untypable, unless it's kept or listed" {
  text = "https://x.vn/A4/Việt Hoà"
  keyboard = traditional(vni)
  expect keyboard.keystrokes(text) fails Untypable { word: "A4" }
  check_keys(text, `https://x.vn/\A4/\Vie6t5 Hoa2`, with_escape(keyboard))
  check_keys(text, "https://x.vn/A4/Vie6t5 Hoa2", listing(["a4"], vni))
}

test "a word of an address is cut as any other is" {
  text = "https://x.vn/Krông/100đ/hoà/an hoà"
  check_keys(text, `https://x.vn/Kr\oong/100\dd/\hoà/an hoaf`, with_escape())
  expect telex_keyboard.keystrokes(text) fails Untypable { word: "hoà" }
  expect telex_keyboard.keystrokes_lossy(text) == "https://x.vn/Krông/100đ/hoà/an hoaf"
}

test "a word of an address is its own keys if it has no others, and typing leaves it" {
  // The usual keys of mê are listed, and with no key to take a mark off it has no others.
  keyboard = listing(["mf"], f_shortcut_scheme())
  check_keys("://mê/mế", "://mê/mf1", each(keyboard, with_escape(keyboard)))
  expect keyboard.keystrokes("://mê mê") fails Untypable { word: "mê" }
}

test "keeping goes on past an end of an address that isn't white space" {
  check_keys("as://Hoà>as/Hoà", `\as://Hoà>as/\Hoaf`, with_escape())
  check_keys("://Hoà as", `://\Hoà \as`, with_escape())
}

test "the escape key may be a character that begins or ends an address" {
  check_keys("a:/Hoà a://Hoà", "a://Hoaf a://///Hoà", with_escape(key: '/'))
  check_keys("đ://đ", "đ:://dd:", with_escape(key: ':'))
  check_keys("://đ>Hoà", "://đ>>Hoaf", with_escape(key: '>'))
}

test "a long address, and a long run of them, are handled to the end" {
  text = each("://" + "Hoà/".repeat(10_000), "<://Hoà>".repeat(10_000), "://".repeat(10_000))
  expect normalized(text + " Hoà") == text + " Hòa"
  expect with_escape().compose(with_escape().keystrokes(text + " Hoà")) == text + " Hòa"
}

test "typing takes no notice of addresses" {
  expect each(telex_keyboard, with_escape()).compose("https://x.vn/Hoaf") == "https://x.vn/Hòa"
}

// The rest of these tests build their texts from parts, so they know where each address is.
table Word   | given: Str           | traditional: Str | modern: Str {
  nothing    | ""                   | ""               | ""
  early      | "Hòa"                | "Hòa"            | "Hoà"
  late       | "thuý"               | "thúy"           | "thuý"
  misplaced  | "qúa"                | "quá"            | "quá"
  decomposed | "Vie\u{323}\u{302}t" | "Việt"           | "Việt"
  cut        | "Kro\u{302}ng"       | "Krông"          | "Krông"
  lone_d     | "đ"                  | "đ"              | "đ"
  keycap     | "1\u{20e3}"          | "1\u{20e3}"      | "1\u{20e3}"
  foreign    | "list"               | "list"           | "list"
}

// None of these begins an address or ends one, even beside another.
const gaps = "/|.|_|.//|:.|:/.|'|)|\\|\u{200b}|-\u{301}".split_text("|")
const ends = " \t\n\u{a0}\u{3000}\"<>".char_list()

data Sample { given: Text = "", normal: Text = "" }

fn Sample.add(edit self, given: Str, normal: Str) {
  @given.add(given)
  @normal.add(normal)
}

fn Sample.add_words(edit self, convention: Convention?, edit rng: random.Rng) {
  for at in 0..rng.below(4) {
    gap = if at > 0 { gaps[rng.below(gaps.size)] } else { "" }
    word = Word.all[rng.below(Word.all.size)]
    normal = match convention {
      none => word.given
      some(:traditional) => word.traditional
      some(:modern) => word.modern
    }

    @add(gap + word.given, gap + normal)
  }
}

fn random_sample(convention: Convention, seed: u64) -> Sample {
  var rng = random.new(seed), text = Sample {}
  loop {
    text.add_words(convention, edit rng)
    for _ in 0..rng.below(3) {
      text.add("://", "://")
      text.add_words(none, edit rng)
    }

    if rng.below(4) == 0 { return text }
    end = "{ends[rng.below(ends.size)]}"
    text.add(end, end)
  }
}

test "normalizing keeps each address, and still mends the words around it" (
  seed: u64,
  to: Convention,
) {
  text = random_sample(to, seed)
  expect normalized(text.given, to) == text.normal
}

test "keystrokes bring back each address, or name a word" (seed: u64, convention: Convention) {
  keyboard = Keyboard { ..telex_keyboard, convention }
  text = random_sample(convention, seed)
  keys = keyboard.keystrokes(text.given) catch e {
    expect text.normal.contains(e.word) and keyboard.compose(e.word) != e.word
    expect keyboard.keystrokes_lossy(text.given).contains(e.word)
    return
  }

  expect keyboard.compose(keys) == text.normal and keyboard.keystrokes_lossy(text.given) == keys
}

test "keystrokes bring back each address, whatever the escape key" (seed: u64, to: Convention) {
  text = random_sample(to, seed)
  for key in `\:/"<>.`.chars {
    keyboard = with_escape(Keyboard { ..telex_keyboard, convention: to }, key)
    expect keyboard.compose(keyboard.keystrokes(text.given)) == text.normal
  }
}

test "no other character ends an address" {
  spaces = "\t\n\u{b}\u{c}\r \u{85}\u{a0}\u{1680}\u{2028}\u{2029}\u{202f}\u{205f}\u{3000}"
  for code in 0..=0xffff {
    c = Char.of(u32(code)) else continue
    is_end = spaces.contains("{c}") or c is '\u{2000}'..='\u{200a}' | '"' | '<' | '>'
    expect normalized("://{c}/qúa") == if is_end { "://{c}/quá" } else { "://{c}/qúa" }
  }
}
