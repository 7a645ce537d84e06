// Checks typing, previews and keystrokes against a plain model of the rules for the escape key, the
// list of foreign words and addresses. The model types on a keyboard with no escape key or list,
// and finds the pieces of a word by trying them all.

import random
import unicode
import viettone { Composer, Convention, Keyboard, Scheme, normalize, telex, vni }
import ./helpers { press_all, typed_slowly, with_escape }

// Several of these keys are also Vietnamese letters, so that few pieces have their usual keys.
const clashing: Scheme = Scheme.new(
  tones: [('s', :acute), ('i', :grave), ('r', :hook), ('n', :tilde), ('1', :dot)],
  shapes: [('a', 'â'), ('e', 'ê'), ('o', 'ô'), ('u', 'ư'), ('w', 'ơ'), ('d', 'đ')],
  shortcuts: [('9', 'ă')],
) catch e {
  panic("{e}")
}

type Keys = telex | vni | clashing

data Model { plain: Keyboard, d_key: Char, listed: List<Text> = [] }

fn model_of(keys: Keys, convention: Convention) -> Model {
  (scheme, d_key) = match keys {
    :telex => (telex, 'd')
    :vni => (vni, '9')
    :clashing => (clashing, 'd')
  }

  Model { plain: Keyboard { scheme, convention }, d_key }
}

fn Model.real(self) -> Keyboard { with_escape(@with_list()) }

fn Model.with_list(self) -> Keyboard {
  Keyboard { ..@plain, scheme: @plain.scheme.with_foreign_words(@listed) }
}

fn Model.is_listed(self, word: Str) -> Bool {
  @listed.any(entry => entry.equals_no_case_ascii(word))
}

// The model writes a single escape as this, and a pair as one backslash.
const single = '|'
const mark = '\u{301}'

fn is_alphanumeric(c: Char) -> Bool { unicode.is_letter(c) or c.is_digit() }

fn Model.types(self, keys: Str, is_preview: Bool = false) -> Text {
  paired = keys.replace(`\`, "{single}").replace("{single}{single}", `\`)
  var text = "", is_keeping = false
  var rest: Str = paired
  while rest.char_list().first() is some(c) {
    if is_alphanumeric(c) {
      (word, after) = unicode.split_prefix_where(rest, key => {
        is_alphanumeric(key) or key == mark or (key == single and not is_keeping)
      })

      text.add(if is_keeping { word } else { @word(word, is_preview and after.is_empty()) })
      rest = after

      // An escape in a kept word, or at its end, types itself.
      if rest.strip_prefix("{single}") is some(next) {
        text.push_char(single)
        rest = next
      }
    } else {
      rest = rest[c.utf8_size()..]
      if c == single and rest.char_list().first() is some(next) and is_alphanumeric(next) {
        is_keeping = not is_keeping
      } else {
        text.push_char(c)
      }

      if c.is_space() { is_keeping = false }
    }
  }

  text.replace("{single}", `\`)
}

fn Model.word(self, keys: Str, is_unfinished: Bool) -> Text {
  pieces = keys.split_text("{single}")
  if pieces.size == 1 {
    if @is_listed(keys) { return keys }
    return if is_unfinished { @shown(keys) } else { @plain.compose(keys) }
  }

  if keys.contains("{mark}") { return keys }

  last = pieces[pieces.size - 1]
  word = pieces[..pieces.size - 1].map(piece => @piece(piece)).join("")
    + if is_unfinished { @shown(last) } else { @piece(last) }

  // Every standard spelling is allowed with an acute, which any of its vowels can hold for a
  // moment.
  bare = unicode.nfc(Text.from_chars(unicode.nfd(word).char_list().filter(c => not is_tone(c))))
  if @plain.tables.split(marked(bare, mark)) is none { return word }
  tone = unicode.nfd(word).char_list().last_where(c => is_tone(c)) else return word
  placed = normalize(marked(bare, mark), @plain.convention, @plain.tables)
  unicode.nfc(unicode.nfd(placed).replace("{mark}", "{tone}"))
}

fn is_tone(c: Char) -> Bool {
  c is '\u{300}' | '\u{301}' | '\u{303}' | '\u{309}' | '\u{323}'
}

fn marked(word: Str, tone: Char) -> Text {
  (onset, rest) =
    unicode.split_prefix_where(word, c => not "aăâeêioôơuưy".contains("{unicode.lower_char(c)}"))
  var chars = rest.char_list()
  if not chars.is_empty() { chars.insert(1, tone) }
  onset + Text.from_chars(chars)
}

fn Model.piece(self, keys: Str) -> Text {
  if keys.lower_ascii() != "d{@d_key}" { return @plain.compose(keys) }
  if keys.starts_with("D") { "Đ" } else { "đ" }
}

fn Model.shown(self, keys: Str) -> Text {
  var composer = Composer.new(@plain)
  _ = press_all(edit composer, keys)
  composer.preview()
}

fn Model.keystrokes(self, text: Str) -> Text {
  normal = normalize(text, @plain.convention, @plain.tables)
  var keys = "", is_keeping = false
  var rest: Str = normal
  while rest.char_list().first() is some(c) {
    if not is_alphanumeric(c) {
      keys.add(if c == '\\' { `\\` } else { "{c}" })
      if c.is_space() { is_keeping = false }
      rest = rest[c.utf8_size()..]
      continue
    }

    (word, after) = unicode.split_prefix_where(rest, each => is_alphanumeric(each) or each == mark)
    is_in_address = ends_in_address(normal[..normal.size - rest.size])
    rest = after
    if @word_keys(word, after.starts_with(`\`), is_in_address) is some(found) {
      if is_keeping and found != word {
        keys.add(`\`)
        is_keeping = false
      }

      keys.add(found)
    } else {
      keys.add(if is_keeping { word } else { `\` + word })
      is_keeping = true
    }
  }

  keys
}

fn ends_in_address(text: Str) -> Bool {
  (_, tail) = text.cut_last_text("://")
  tail is some(address) and not address.chars.any(c => c.is_space() or `"<>`.contains("{c}"))
}

fn Model.word_keys(self, word: Str, is_before_escape: Bool, is_in_address: Bool) -> Text? {
  normal = normalize(word, @plain.convention, @plain.tables)
  keys = @cut(normal, is_before_escape) else @whole_keys(normal)
  if not is_in_address or (keys is some(found) and @types(found) == word) { return keys }
  if @types(word) == word { word } else { none }
}

fn Model.whole_keys(self, word: Str) -> Text? {
  if @is_listed(word) { return word }
  usual = try @usual_keys(word)
  if not @is_listed(usual) { return usual }

  // Any other keys will do. keystrokes.tests checks that they're found if there are some.
  other = @with_list().keystrokes(word) catch _ { return none }
  expect other.is_ascii() and not @is_listed(other) and @plain.compose(other) == word
  other
}

fn Model.usual_keys(self, word: Str) -> Text? {
  @plain.keystrokes(word) catch _ { return none }
}

fn Model.cut(self, word: Str, is_before_escape: Bool) -> Text? {
  if word.is_ascii() or @plain.tables.split(word) is not none { return none }
  pieces = try @pieces(word.char_list())
  keys = if pieces.size == 1 { pieces[0] + `\` } else { pieces.join(`\`) }
  stands = if is_before_escape { @types(keys + `\\a`) == word + `\a` } else { @types(keys) == word }
  if stands { keys } else { none }
}

fn Model.pieces(self, word: [Char]) -> List<Text>? {
  if word.is_empty() { return List<Text>() }
  for size in reverse 1..=word.size {
    piece = Text.from_chars(word[..size])
    keys = match piece {
      "đ" => "d{@d_key}"
      "Đ" => "D{@d_key.upper_ascii()}"
      else => @usual_keys(piece) else continue
    }

    if not keys.is_ascii() or @piece(keys) != piece { continue }
    if @pieces(word[size..]) is some(rest) { return [keys] + rest }
  }

  none
}

// Joins up to this many fragments.
fn random_text(fragments: Str, most: Int, edit rng: random.Rng) -> Text {
  choices = fragments.split_text("|")
  var text = ""
  for _ in 0..=rng.below(most) { text.add(choices[rng.below(choices.size)]) }
  text
}

const key_fragments =
  `\|\|\|\|\|ho|h|a|a|as|af|o|oo|ee|u|w|i|s|f|n|t|dd|D|9|1|2|6|ò|đ|日|,|/| |` + "\u{a0}|{mark}"

test "typing agrees with the model" (seed: u64, keys: Keys, convention: Convention) {
  model = model_of(keys, convention)
  keyboard = model.real()
  var rng = random.new(seed)
  for _ in 0..20 {
    typed = random_text(key_fragments, 10, edit rng)
    expect keyboard.compose(typed) == model.types(typed)

    unescaped = typed.replace(`\`, "")
    expect keyboard.compose(unescaped) == model.plain.compose(unescaped)
  }
}

test "the composer agrees with the model after each key" (
  seed: u64,
  keys: Keys,
  convention: Convention,
) {
  set_time_limit(120s)
  var rng = random.new(seed)
  check_composer(model_of(keys, convention), random_text(key_fragments, 60, edit rng), edit rng)
}

// Presses these keys, with backspaces at random.
fn check_composer(model: Model, keys: Str, edit rng: random.Rng) {
  var composer = Composer.new(model.real()), typed = "", final = ""
  for key in keys.chars {
    typed.push_char(key)
    final.add(composer.press(key))
    while rng.below(6) == 0 and composer.backspace() { _ = typed.pop() }
    expect final + composer.preview() == model.types(typed, is_preview: true)
  }

  expect final + composer.finish() == model.types(typed)
}

const word_fragments = "a|a|aw|o|ow|u|e|i|w|w|s|f|n|ng|h|t|x|d|d|D|1|9|đ|Đ|á|à|é|ô|ư|ờ|Ă|òa|oà"
const text_fragments = word_fragments + `|as|list|ü|\|\|/|/|/|,| |` + "\u{a0}|{mark}"

test "keystrokes agree with the model" (seed: u64, keys: Keys, convention: Convention) {
  model = model_of(keys, convention)
  keyboard = model.real()
  var rng = random.new(seed)
  for text in [
    random_text(word_fragments, 7, edit rng),
    random_text(text_fragments, 12, edit rng),
  ] {
    found = keyboard.keystrokes(text)
    expect found == model.keystrokes(text) and keyboard.keystrokes_lossy(text) == found
    expect keyboard.compose(found) == normalize(text, convention, keyboard.tables)
  }
}

// Many of these are a listed word, the start or end of one, or a syllable that one would type.
const foreign_fragments =
  `as|AS|a|s|t|af|a1|A|1|dd|d9|oo|xoong|ee|á|Á|à|ô|xông|ê|đ|é|\|\|\|/|/|,| | | |` + "{mark}"

fn model_with_list(keys: Keys, edit rng: random.Rng) -> Model {
  words = "a as AS ast Af a1 dd D9 oo xoong ee es s".split_text(" ")
  listed = words.filter(_ => rng.below(2) == 0).map(word => Text(word))
  Model { ..model_of(keys, :traditional), listed }
}

test "with a list, typing and keystrokes agree with the model" (seed: u64, keys: Keys) {
  var rng = random.new(seed)
  model = model_with_list(keys, edit rng)
  keyboard = model.real()
  unescaping = model.with_list()
  for _ in 0..5 {
    text = random_text(foreign_fragments, 10, edit rng)
    expect keyboard.compose(text) == model.types(text)

    unescaped = text.replace(`\`, "")
    expect unescaping.compose(unescaped) == model.types(unescaped)

    found = keyboard.keystrokes(text)
    expect found == model.keystrokes(text) and keyboard.keystrokes_lossy(text) == found
    expect keyboard.compose(found) == normalize(text, :traditional, keyboard.tables)
  }
}

test "with a list, the composer agrees with the model after each key" (seed: u64, keys: Keys) {
  set_time_limit(120s)
  var rng = random.new(seed)
  model = model_with_list(keys, edit rng)
  check_composer(model, random_text(foreign_fragments, 30, edit rng), edit rng)
}

const address_fragments =
  `://|://|://|:|/|/|/|/|"|<|>| |\|as|a|á|hòa|hoà|qúa|xóong|Ă|đ|Krô|xoong|ê|` + "{mark}"

test "keystrokes of addresses agree with the model" (seed: u64, keys: Keys) {
  var rng = random.new(seed)
  model = model_with_list(keys, edit rng)
  keyboard = model.real()
  for _ in 0..5 {
    text = random_text(address_fragments, 12, edit rng)
    found = keyboard.keystrokes(text)
    expect found == model.keystrokes(text) and keyboard.keystrokes_lossy(text) == found
  }
}

// Long runs of mark keys are where the search takes its shortcuts.
test "each word of a few keys for marks is cut as the model cuts it" {
  model = model_of(:telex, :modern)
  keyboard = model.real()
  var words: List<Text> = [each("é", "éw", "wé", "đ")]
  for _ in 0..5 {
    words = words.flat_map(word => "awos".char_list().map(key => "{key}{word}"))
    for word in words { expect keyboard.keystrokes(word) == model.keystrokes(word) }
  }
}

// The model leaves out keycaps and most of Unicode, but these rules need no model.
type Fragment = likely(u8) | escape | other(Char)

const odd_fragments =
  "as|hoaf|dd|đ|é|òa|1|#|.| |ℹ|\u{301}|\u{fe0f}|\u{20e3}|1\u{20e3}|\u{212a}".split_text("|")

test "any text comes back, and types alike a key at a time" (
  fragments: List<Fragment>,
  keys: Keys,
  pick: u8,
) {
  escape = `\#*~'`.char_list()[Int(pick) % 5]
  plain = model_of(keys, :modern).plain
  keyboard = with_escape(plain, escape)
  text = fragments
    .map(fragment => match fragment {
      :likely(at) => Text(odd_fragments[Int(at) % odd_fragments.size])
      :escape => "{escape}"
      :other(c) => "{c}"
    })
    .join("")

  expect keyboard.compose(keyboard.keystrokes(text)) == normalize(text, :modern, plain.tables)
  expect typed_slowly(text, keyboard) == keyboard.compose(text)

  unescaped = text.replace("{escape}", "")
  expect keyboard.compose(unescaped) == plain.compose(unescaped)
}
