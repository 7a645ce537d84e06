import unicode
import viettone { Convention, Ending, Onset, Parts, Tables, Vowels, normalize, standard_tables }

expect normalize("Hòa bình, sức khỏe: THÚY!", :modern, standard_tables)
  == "Hoà bình, sức khoẻ: THUÝ!"

expect normalize("Hoà bình, sức khoẻ: THUÝ!", :traditional, standard_tables)
  == "Hòa bình, sức khỏe: THÚY!"

expect normalize("qúa hòan tòan", :traditional, standard_tables) == "quá hoàn toàn"
expect normalize("giặt gịa", each(Convention.all), standard_tables) == "giặt giạ"
expect normalize("", :modern, standard_tables) == ""

test "decomposed text is composed" {
  expect normalize("ho\u{300}a Vie\u{323}\u{302}t cafe\u{301}", :modern, standard_tables)
    == "hoà Việt café"
}

test "a word that isn't a syllable keeps its marks" {
  text = "país Málaga hóàn hòa1 hòahòa hòa\u{308} hòac"
  expect normalize(text, each(Convention.all), standard_tables) == unicode.nfc(text)
}

test "only the user's syllables are normalized" {
  tables = Tables.new(
    [Onset { letters: "z" }],
    [Vowels { letters: "oa", endings: [""] }],
    [Ending { letters: "" }],
  )

  expect normalize("zòa hòa", :modern, tables) == "zoà hòa"
  expect tables.split("zòa") is not none and tables.split("hòa") is none
}

expect standard_tables.split("Trường")
  == Parts { onset: "Tr", vowels: "ươ", ending: "ng", tone: :grave }

expect standard_tables.split("qua\u{309}")
  == Parts { onset: "qu", vowels: "a", ending: "", tone: :hook }

expect standard_tables.split("Kông")
  == Parts { onset: "K", vowels: "ô", ending: "ng", tone: :level }

expect standard_tables.split("street") is none
expect standard_tables.split("xin chào") is none

const fragments: List<Text> =
  " |,|h|qu|gi|Th|n|c|o|a|u|y|ò|à|Ú|ý|ẻ|ơ|ừ|òa|uý|\u{301}|\u{323}|ñ|1".split_text("|")
    .map(fragment => copy fragment)

fn is_tone_mark(c: Char) -> Bool {
  c is '\u{300}' | '\u{301}' | '\u{303}' | '\u{309}' | '\u{323}'
}

// Takes each word apart by Unicode's data, into its letters and its tone marks.
fn letters_and_tones(text: Str) -> List<(List<Char>, List<Char>)> {
  unicode.nfd(text).replace(",", " , ").split(' ').map(word => {
    chars = word.char_list()
    (chars.filter(c => not is_tone_mark(c)), chars.filter(c => is_tone_mark(c)))
  })
}

test "changing convention changes no word's letters or tones" (picks: List<u8>, to: Convention) {
  text = picks.map(pick => fragments[Int(pick) % fragments.size]).join("")
  normal = normalize(text, to, standard_tables)
  expect letters_and_tones(normal) == letters_and_tones(text)

  // Marks are composed unless they sit on something other than a Vietnamese letter.
  for cluster in unicode.graphemes(normal) {
    base = cluster.char_list()[0]
    expect cluster == unicode.nfc(cluster) or base is ' ' | ',' | 'ñ' | '1' or is_tone_mark(base)
  }

  for from in Convention.all {
    expect normalize(normalize(text, from, standard_tables), to, standard_tables) == normal
  }
}

test "normalizing changes no character of another script" {
  expect normalize("hòa \u{fa19} 10 k\u{2126}", :modern, standard_tables)
    == "hoà \u{fa19} 10 k\u{2126}"

  text = "\u{304b}\u{3099} \u{1112}\u{1161}\u{11ab} \u{37e}"
  expect normalize(text, each(Convention.all), standard_tables) == text
}

test "the Kelvin sign isn't the letter K" {
  expect standard_tables.split("\u{212a}y\u{300}") is none
  expect normalize("\u{212a}y\u{300}", :modern, standard_tables) == "\u{212a}ỳ"
}
