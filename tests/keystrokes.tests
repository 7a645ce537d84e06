import random
import unicode
import viettone { Convention, Ending, Keyboard, Scheme, Tables, Tone, Untypable, Vowels, normalize }
import viettone { standard_endings, standard_onsets, standard_vowels, telex, vni }
import ./helpers { telex_keyboard, vni_keyboard }
import ./schemes { digit_shapes, digit_tones }

expect telex_keyboard.keystrokes("Tiếng Việt, được chứ?") == "Tieengs Vieetj, dduwowcj chuws?"
expect vni_keyboard.keystrokes("Tiếng Việt, được chứ?") == "Tie6ng1 Vie6t5, d9u7o7c5 chu71?"
expect vni_keyboard.keystrokes("Mê Kông") == "Me6 Ko6ng"
expect telex_keyboard.keystrokes("ĐƯỜNG Đà xoóng thuở") == "DDUWOWNGF Ddaf xooongs thuowr"
expect telex_keyboard.keystrokes("hòa hoà hoa\u{300}") == "hoaf hoaf hoaf"
expect telex_keyboard.keystrokes("Windows café 100đ") == "Windows café 100đ"

test "keystrokes change no character of another script" {
  others = "\u{304b}\u{3099} \u{1112}\u{1161}\u{11ab} \u{37e}"
  (text, keys) = each(("hòa \u{fa19} 10 k\u{2126}", "hoaf \u{fa19} 10 k\u{2126}"), (others, others))
  expect telex_keyboard.keystrokes(text) == keys
  expect telex_keyboard.keystrokes_lossy(text) == keys
}

test "a word that would be typed as another is reported" {
  expect telex_keyboard.keystrokes("tốt as is") fails Untypable { word: "as" }
  expect vni_keyboard.keystrokes("giấy A4") fails Untypable { word: "A4" }
  expect telex_keyboard.keystrokes("hóàn") fails Untypable { word: "hóàn" }
  expect telex_keyboard.keystrokes_lossy("tốt as is") == "toots as is"
}

test "a letter with only a shortcut is typed by it" {
  scheme = Scheme.new(
    tones: [('5', :grave), ('6', :hook), ('7', :tilde), ('8', :acute), ('9', :dot)],
    shapes: [],
    shortcuts: [('1', 'ă'), ('2', 'â'), ('3', 'ê'), ('4', 'ô'), ('z', 'đ'), ('w', 'ư'), ('j', 'ơ')],
  )

  keyboard = Keyboard { scheme, convention: :modern }
  expect keyboard.keystrokes("Đường Việt") == "Zwjng5 Vi3t9"
  expect keyboard.keystrokes("ĐƯỜNG đường") == "ZWJNG5 zwjng5"

  // A digit has no capital.
  expect keyboard.keystrokes("Ăn") fails Untypable { word: "Ăn" }
}

test "the first key that's listed for a mark is given" {
  scheme = Scheme.new(
    tones: [('j', Tone.acute)] + digit_tones,
    shapes: [('f', 'ê'), ('6', 'ê'), ('6', 'â'), ('6', 'ô'), ('7', 'ơ'), ('7', 'ư'), ('8', 'ă')],
    shortcuts: [('z', 'đ'), ('9', 'đ'), ('w', 'ê')],
  )

  keyboard = Keyboard { scheme, convention: :modern }
  expect keyboard.keystrokes("đến Đến ĐẾN đẾN") == "zefnj Zefnj ZEFNJ zEfNj"
  expect keyboard.compose("9e6n1 9wn1") == "đến đến"
}

test "a capital is typed by a later shortcut if the first is a digit" {
  shapes = digit_shapes.filter(pair => pair.1 != 'đ')
  scheme = Scheme.new(digit_tones, shapes, shortcuts: [('9', 'đ'), ('z', 'đ')])
  expect Keyboard { scheme, convention: :modern }.keystrokes("Đi đi") == "Zi 9i"
}

test "a letter that would take a mark back is followed by that mark again" {
  shapes = [('a', 'â'), ('e', 'ê'), ('o', 'ô'), ('u', 'ư'), ('w', 'ơ'), ('w', 'ă'), ('d', 'đ')]
  doubling = Keyboard { scheme: Scheme.new(digit_tones, shapes), convention: :modern }
  check_is_typable("cứu", doubling)

  vowels = standard_vowels + [Vowels { letters: "a", endings: ["d"] }]
  tables = Tables.new(standard_onsets, vowels, standard_endings + [Ending { letters: "d" }])
  check_is_typable("đad", Keyboard { ..telex_keyboard, tables })
}

test "the search for keys reaches the last digits and letters" {
  scheme = Scheme.new(
    tones: [('1', :acute), ('2', :grave), ('3', :hook), ('4', :tilde), ('9', :dot)],
    shapes: [('a', 'â'), ('e', 'ê'), ('o', 'ô'), ('u', 'ư'), ('w', 'ơ'), ('w', 'ă'), ('d', 'đ')],
  )

  keyboard = Keyboard { scheme, convention: :modern }
  expect keyboard.keystrokes("lựu xưu") == "luuuu9 xuuuu"
  check_is_typable(each("lựu", "xưu"), keyboard)
}

fn check_is_typable(word: Str, keyboard: Keyboard) {
  keys = keyboard.keystrokes(word)
  expect keys.is_ascii() and keyboard.compose(keys) == word
  expect keyboard.keystrokes_lossy(word) == keys
}

const fragments = " | |.|đ|qu|gi|Th|n|c|s|w|1|o|a|u|y|ò|À|ý|ơ|ừ|ườ|iệ|òa|uý|\u{301}|ñ"

test "keystrokes bring the text back" (picks: List<u8>, is_telex: Bool, convention: Convention) {
  keyboard = Keyboard { scheme: if is_telex { telex } else { vni }, convention }
  choices = fragments.split_text("|")
  text = picks.map(pick => choices[Int(pick) % choices.size]).join("")
  keys = keyboard.keystrokes(text) catch e {
    expect unicode.nfc(text).contains(e.word)
    expect keyboard.tables.split(e.word) is none and keyboard.compose(e.word) != e.word
    return
  }

  expect keyboard.compose(keys) == normalize(text, convention, keyboard.tables)
  expect keyboard.keystrokes_lossy(text) == keys
}

// Gives each tone and each shaped letter a key of its own from these, as a shape or a shortcut.
fn random_keyboard(keys: Str, seed: u64) -> Keyboard {
  var rng = random.new(seed), unused = keys.char_list()
  rng.shuffle(edit unused)

  var tones = List<(Char, Tone)>(), shapes = List<(Char, Char)>(), shortcuts = List<(Char, Char)>()
  for at, tone in Tone.all { tones.push((unused[at], tone)) }
  for at, letter in "ăâđêôơư".char_list() {
    pair = (unused[Tone.all.size + at], letter)
    if rng.below(3) == 0 { shortcuts.push(pair) } else { shapes.push(pair) }
  }

  Keyboard { scheme: Scheme.new(tones, shapes, shortcuts), convention: :modern }
}

const pangram = "trường quê sạch và đẹp lắm do bố của em xây kỹ thuở ấy nghèo xoóng giữa khuya"

test "any scheme whose keys aren't Vietnamese letters can type a text" (seed: u64) {
  keyboard = random_keyboard("0123456789fjwz", seed)
  keys = keyboard.keystrokes(pangram)
  expect keys.is_ascii() and keyboard.compose(keys) == pangram
}

test "a scheme whose keys clash with letters never gives wrong keystrokes" (seed: u64) {
  keyboard = random_keyboard("aeiouyghnqtcr1", seed)
  for word in pangram.words() {
    keys = keyboard.keystrokes(word) catch e {
      expect e.word == word and keyboard.keystrokes_lossy(word) == word
      continue
    }

    expect keyboard.compose(keys) == word and keyboard.keystrokes_lossy(word) == keys
  }
}

// Starts from VNI, and binds a few of these keys at random, ahead of a mark's other keys or in
// place of them. A change that Scheme.new refuses is skipped.
fn clashing_scheme(keys: Str, seed: u64) -> Scheme {
  var rng = random.new(seed), scheme = vni
  var bound = Bindings { tones: digit_tones, shapes: digit_shapes, shortcuts: [] }
  for _ in 0..5 {
    key = rng.choice(keys.char_list()) else panic("no keys")
    letter = rng.choice("âđôơư".char_list()) else panic("no letters")

    var next = copy bound
    if rng.below(2) == 0 { next.shapes.retain(pair => pair.1 != letter) }
    match rng.below(5) {
      0 => next.tones.insert(0, (key, Tone.all[rng.below(Tone.all.size)]))
      1 | 2 => next.shortcuts.insert(0, (key, letter))
      else => next.shapes.insert(0, (key, letter))
    }

    scheme = Scheme.new(next.tones, next.shapes, next.shortcuts) catch _ { continue }
    bound = next
  }

  scheme
}

data Bindings {
  tones: List<(Char, Tone)>,
  shapes: List<(Char, Char)>,
  shortcuts: List<(Char, Char)>,
}

test "keystrokes finds keys for any syllable that some keys type" (seed: u64) {
  keyboard = Keyboard { scheme: clashing_scheme("aoudn7", seed), convention: :modern }
  var inputs: List<Text> = [""], words = Set<Text>()
  for _ in 0..4 {
    inputs = inputs.flat_map(keys => "aoudnD17".char_list().map(key => "{keys}{key}"))
    words.extend(inputs.map(keys => keyboard.compose(keys)))
  }

  for word in words {
    if keyboard.tables.split(word) is not none { check_is_typable(word, keyboard) }
  }
}

test "keystrokes finds the shortest keys that aren't listed" (seed: u64, is_telex: Bool) {
  set_time_limit(120s)
  scheme = if is_telex { telex } else { clashing_scheme("aoudn7", seed) }
  plain = Keyboard { scheme, convention: :modern }
  choices = if is_telex { "aonswz" } else { "aon127" }
  var rng = random.new(seed), inputs: List<Text> = [""], listed = List<Text>()
  var shortest = Map<Text, Text>()
  for _ in 0..4 {
    inputs = inputs.flat_map(keys => choices.char_list().map(key => "{keys}{key}"))
    for keys in inputs {
      if rng.below(3) > 0 {
        listed.push(keys.upper_ascii())
      } else {
        _ = shortest.get_or_insert(plain.compose(keys), keys)
      }
    }
  }

  keyboard = Keyboard { ..plain, scheme: scheme.with_foreign_words(listed) }
  for word, known in shortest {
    if keyboard.tables.split(word) is none or listed.has(word.upper_ascii()) { continue }
    check_is_typable(word, keyboard)

    keys = keyboard.keystrokes(word)
    before = plain.keystrokes(word)
    expect if listed.has(before.upper_ascii()) { keys.size <= known.size } else { keys == before }
  }
}
