// Only Vietnamese letters are composed, and all else comes back code point for code point. These
// tests have their own list of those letters, and build their texts a character at a time. They use
// VNI, which can type any word of one character, where Telex takes "w" for ư.

import unicode
import viettone { Keyboard, Tables, normalize, standard_tables }
import ./helpers { vni_keyboard }

const lower_case = "abcdefghijklmnopqrstuvwxyzăâđêôơư"
  + "áàảãạắằẳẵặấầẩẫậéèẻẽẹếềểễệíìỉĩịóòỏõọốồổỗộớờởỡợúùủũụứừửữựýỳỷỹỵ"

const vietnamese = Set.of((lower_case + unicode.upper(lower_case)).char_list())

// What should become of one character and the combining marks that follow it.
fn kept_or_composed(cluster: Str) -> Text {
  if vietnamese.has(cluster.char_list()[0]) { unicode.nfc(cluster) } else { cluster }
}

// The text must have no untypable word, and no mark to move.
fn check_every_call(text: Str, expected: Str, keyboard: Keyboard) {
  expect normalize(text, keyboard.convention, keyboard.tables) == expected

  keys = keyboard.keystrokes(text)
  expect keyboard.compose(keys) == expected
  expect keyboard.keystrokes_lossy(text) == keys
}

fn assigned_chars() -> List<Char> {
  var found = List<Char>()
  for code in 0..=0x10ffff {
    c = Char.of(u32(code)) else continue
    if unicode.category(c) is not :unassigned | :private_use { found.push(c) }
  }

  found
}

// NFC would put these two marks in the other order, even where neither joins its letter.
type Form = alone | decomposed | with_two_marks

test "each character of Unicode is composed if it's a Vietnamese letter, and kept if not" {
  form = each(Form.all)
  for c in assigned_chars() {
    cluster = match form {
      :alone => "{c}"
      :decomposed => unicode.nfd("{c}")
      :with_two_marks => "{c}\u{301}\u{323}"
    }

    check_every_call(cluster, kept_or_composed(cluster), vni_keyboard)
  }
}

test "a Vietnamese letter is composed with any combining mark, and with those after that" {
  for mark in assigned_chars().filter(c => unicode.category(c).label.starts_with("M")) {
    cluster = "a{mark}\u{301}\u{323}"
    check_every_call(cluster, unicode.nfc(cluster), vni_keyboard)
  }
}

test "no other character is split as if it were a Vietnamese letter" {
  for c in assigned_chars().filter(c => not vietnamese.has(c)) {
    expect standard_tables.split("{c}") is none and standard_tables.split("{c}y") is none
  }
}

// The first six are Vietnamese letters. NFC would change most of the rest, alone or in company.
const bases = "aEnđơỆ 1=ñü\u{212a}\u{2126}\u{fa19}\u{37e}\u{304b}\u{1112}\u{1161}".char_list()

const marks =
  "\u{300}\u{302}\u{308}\u{31b}\u{323}\u{338}\u{340}\u{3099}\u{fe0f}\u{20e3}".char_list()

type Marks = List<u8> where it.size <= 3

test "a character's neighbors don't affect whether it's composed" (picks: List<(u8, Marks)>) {
  var text = "", expected = ""
  for (base, following) in picks {
    var cluster = "{bases[Int(base) % bases.size]}"
    for mark in following { cluster.push_char(marks[Int(mark) % marks.size]) }
    text.add(cluster)
    expected.add(kept_or_composed(cluster))
  }

  // With no syllables, there's nothing to do but compose.
  tables = Tables.new([], [], [])
  check_every_call(text, expected, Keyboard { ..vni_keyboard, tables })
}

test "each Vietnamese letter is composed with one mark, or with two in either order" {
  first = each(marks)
  for letter in vietnamese {
    for second in [""] + marks.map(mark => "{mark}") {
      cluster = "{letter}{first}{second}"
      check_every_call(cluster, unicode.nfc(cluster), vni_keyboard)
    }
  }
}
