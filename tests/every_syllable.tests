// Checks every standard syllable against a plain model, which shares nothing with the package. It
// has its own lists of onsets and rhymes, looks up each mark's place in a list, and leaves the
// composing to Unicode.

import unicode
import viettone { Composer, Convention, Keyboard, Onset, Tables, Tone, normalize, standard_endings }
import viettone { standard_onsets, standard_tables, standard_vowels, telex, vni }
import ./helpers { press_all }

// Vowels with their endings, which may come after any onset.
const rhymes = """
  a e ê i y o ô ơ u ư oa oe uê uơ uy ia ua ưa uya
  ai ay ây oi ôi ơi ui ưi uôi ươi oai oay uây
  ao au âu eo êu iu ưu iêu ươu oao oeo uêu uyu
  am ăm âm em êm im om ôm ơm um ưm iêm uôm ươm oam oăm oem
  an ăn ân en ên in on ôn ơn un ưn iên uôn ươn oan oăn oen uân uên uyn uyên
  ang ăng âng eng ong ông ung ưng iêng uông ương oang oăng oeng oong uâng
  anh ênh inh oanh uênh uynh
  ap ăp âp ep êp ip op ôp ơp up iêp uôp ươp oap oăp uyp
  at ăt ât et êt it ot ôt ơt ut ưt iêt uôt ươt oat oăt oet uât uêt uyt uyêt
  ac ăc âc ec ic oc ôc uc ưc iêc uôc ươc oac oăc oec ooc
  ach êch ich oach uêch uych
  """

const onsets = "b c ch d đ g gh gi h k kh l m n ng ngh nh p ph qu r s t th tr v x"

table rhymes_only_after(onset: Str) -> Str {
  ""         => "ă â yêu yêm yên yêng yêt"
  "qu"       => "yu yn ynh yp yt ych yên yêt"
  "đ" or "l" => "ăk"
  else       => ""
}

fn goes_before(onset: Str, vowel: Char) -> Bool {
  is_front = vowel is 'e' | 'ê' | 'i'
  match onset {
    "c" | "ng" => not is_front and vowel != 'y'
    "k" => is_front or vowel is 'y' | 'a' | 'ô'
    "g" => vowel is not 'e' | 'ê' | 'y'
    "gh" | "ngh" => is_front
    "gi" => vowel is not 'i' | 'y'
    "qu" => vowel is not 'u' | 'ư'
    else => true
  }
}

// A star follows the vowel that has the mark.
const agreed_places = "a* ă* â* e* ê* i* o* ô* ơ* u* ư* y* a*i a*o a*u a*y â*u â*y e*o ê*u i*a i*u"
  + " o*i ô*i ơ*i u*a u*i ư*a ư*i ư*u y*u iê* yê* oă* oo* uâ* uê* uô* uơ* ươ* iê*u yê*u oa*i oa*o"
  + " oa*y oe*o uâ*y uê*u uô*i ươ*i ươ*u uy*a uy*u uyê*"

table combining_mark(tone: Tone) -> Str {
  :level => ""
  :acute => "\u{301}"
  :grave => "\u{300}"
  :hook  => "\u{309}"
  :tilde => "\u{303}"
  :dot   => "\u{323}"
}

fn starred(vowels: Str, ending: Str, convention: Convention) -> Text {
  is_early = convention == :traditional and ending == ""
  places = agreed_places + if is_early { " o*a o*e u*y" } else { " oa* oe* uy*" }
  places.words().first_where(place => place.replace("*", "") == vowels) else panic("unlisted")
}

fn all_syllables(convention: Convention) -> List<Text> {
  var found = List<Text>()
  for onset in " {onsets}".split(' ') {
    for rhyme in "{rhymes} {rhymes_only_after(onset)}".words() {
      if not goes_before(onset, rhyme.char_list()[0]) { continue }

      // These are read as gi + a and gi + u, which have their own turn.
      if onset == "g" and rhyme is "ia" | "iu" { continue }

      vowels = rhyme.trim_chars(ascii_set("cghkmnpt"))
      ending = rhyme.trim_prefix(vowels)
      word = onset + starred(vowels, ending, convention) + ending
      for tone in Tone.all {
        if ending is "c" | "ch" | "p" | "t" and tone is not :acute | :dot { continue }
        if ending == "k" and tone is not :level | :acute | :dot { continue }
        found.push(unicode.nfc(word.replace("*", combining_mark(tone))))
      }
    }
  }

  found
}

test "the standard rows allow the model's syllables, and no others" {
  var allowed = Set<Text>()
  for row in standard_vowels {
    for ending in standard_endings.filter(ending => row.endings.has(ending.letters)) {
      rhyme = starred(row.letters, ending.letters, :modern) + ending.letters
      for onset in standard_onsets {
        if onset.before is some(next) and not next.contains(row.letters.first_chars(1)) { continue }
        if row.after is some(names) and not names.has(onset.letters) { continue }
        if onset.letters == "g" and row.letters is "ia" | "iu" { continue }
        for tone in ending.tones {
          allowed.add(unicode.nfc(onset.letters + rhyme.replace("*", combining_mark(tone))))
        }
      }
    }
  }

  expected = Set.of(all_syllables(:modern))
  expect expected.difference(allowed).keys() == []
  expect allowed.difference(expected).keys() == []
}

test "tables that are made from the standard rows have every standard syllable" {
  onsets_with_kr = standard_onsets + [Onset { letters: "kr" }]
  tables = Tables.new(onsets_with_kr, standard_vowels, standard_endings)
  expect all_syllables(:modern).filter(word => tables.split(word) is none) == []
}

test "every syllable is normalized from either convention, composed or not" {
  to = each(Convention.all)
  expected = all_syllables(to)
  expect expected.size > 15_000
  for at, word in all_syllables(each(Convention.all)) {
    expect normalize(word, to, standard_tables) == expected[at]
    expect normalize(unicode.nfd(unicode.upper(word)), to, standard_tables)
      == unicode.upper(expected[at])
  }
}

test "every syllable has plain keystrokes that type it" {
  keyboard = Keyboard { scheme: each(telex, vni), convention: each(Convention.all) }
  is_upper = each(false, true)
  var composer = Composer.new(keyboard)
  for syllable in all_syllables(keyboard.convention) {
    word = if is_upper { unicode.upper(syllable) } else { syllable }
    keys = keyboard.keystrokes(word)
    expect keys.is_ascii() and keyboard.compose(keys) == word

    expect press_all(edit composer, keys) == ""
    expect composer.preview() == word and composer.finish() == word
  }
}

test "every syllable can be typed with its tone key anywhere after the first vowel" {
  keyboard = Keyboard { scheme: each(telex, vni), convention: :traditional }
  for word in all_syllables(:traditional) {
    if standard_tables.split(word)?.tone == :level { continue }
    var keys = keyboard.keystrokes(word)
    tone_key = keys.pop() else panic("no keys")
    first_vowel = keys.find_in(ascii_set("aeiouy")) else panic("no vowel")
    for at in first_vowel + 1..keys.size {
      expect keyboard.compose("{keys[..at]}{tone_key}{keys[at..]}") == word
    }
  }
}

// A dash stands for the stroke of đ, which Unicode doesn't take apart.
const tone_marks = "\u{301}\u{300}\u{309}\u{303}\u{323}".char_list()
const shape_marks = "\u{302}\u{31b}\u{306}-".char_list()

// Returns a word's keys with the tone's key last, and the positions of the keys for shapes.
fn usual_keys(word: Str, is_telex: Bool) -> (List<Char>, List<Size>) {
  var keys = List<Char>(), tone_keys = List<Char>(), shapes_at = List<Size>()
  for c in unicode.nfd(word).replace("đ", "d-").chars {
    if tone_marks.find(c) is some(at) {
      choices = if is_telex { "sfrxj" } else { "12345" }
      tone_keys.push(Char(choices[at]))
    } else if shape_marks.find(c) is some(at) {
      shapes_at.push(keys.size)
      choices = if is_telex { [keys[keys.size - 1], 'w', 'w', 'd'] } else { ['6', '7', '8', '9'] }
      keys.push(choices[at])
    } else {
      // A plain oo takes three keys in Telex, since two would type ô.
      if is_telex and c == 'o' and keys.last() == 'o' { keys.push(c) }
      keys.push(c)
    }
  }

  (keys + tone_keys, shapes_at)
}

test "every syllable's keystrokes are the usual ones" {
  is_telex = each(true, false)
  keyboard = Keyboard { scheme: if is_telex { telex } else { vni }, convention: :modern }
  for word in all_syllables(:modern) {
    keys = Text.from_chars(usual_keys(word, is_telex).0)
    expect keyboard.keystrokes(word) == keys
    expect keyboard.keystrokes(unicode.upper(word)) == keys.upper_ascii()
  }
}

test "every syllable can be typed with a shape's key anywhere after its letter" {
  is_telex = each(true, false)
  keyboard = Keyboard { scheme: if is_telex { telex } else { vni }, convention: :modern }
  for word in all_syllables(:modern) {
    (keys, shapes_at) = usual_keys(word, is_telex)
    for from in shapes_at {
      var moved = copy keys
      for to in from + 1..keys.size {
        moved.swap(to - 1, to)
        expect keyboard.compose(Text.from_chars(moved)) == word
      }
    }
  }
}

test "any five keys give a syllable of the model's, or come out as typed" {
  keyboard = Keyboard { scheme: telex, convention: :modern }
  valid = Set.of(all_syllables(:modern))
  var inputs: List<Text> = [""]
  for _ in 0..5 {
    inputs = inputs.flat_map(keys => "aeiouwdgqtsfz".char_list().map(key => "{keys}{key}"))
    for keys in inputs {
      word = keyboard.compose(keys)
      expect word == keys or valid.has(word)
      expect (standard_tables.split(keys) is not none) == valid.has(keys)
    }
  }
}
