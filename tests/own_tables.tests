// Every call has to follow the keyboard's own tables. These allow words that the standard tables
// refuse, and refuse most that they allow, so no call can use the wrong ones unnoticed.

import viettone { Composer, Convention, Ending, Keyboard, Onset, Tables, Untypable, Vowels, telex }
import ./helpers { press_all }

const tables: Tables = Tables.new(
  [Onset { letters: "kr" }, Onset { letters: "h" }],
  [
    Vowels { letters: "ô", endings: ["ng"] },
    Vowels { letters: "ư", endings: ["", "r"] },
    Vowels { letters: "a", endings: ["t"] },
    Vowels { letters: "oa", endings: [""], after: ["kr"] },
    Vowels { letters: "uơ", endings: ["n", "ch"] },
  ],
  ["", "ch", "n", "ng", "r", "t"].map(letters => Ending { letters }),
) catch e {
  panic("{e}")
}

const keyboard = Keyboard { scheme: telex, convention: :modern, tables }

// The standard tables would give something else for each of these.
const cases: List<(Text, Text)> = [
  ("Kroongs", "Krống"),
  ("kroaf", "kroà"),
  ("huwrr", "hưr"),
  ("huown", "huơn"),
  ("hatf", "hàt"),
  ("hoaf", "hoaf"),
  ("vieetj", "vieetj"),
]

fn after_typing(keys: Str) -> Composer {
  var composer = Composer.new(keyboard)
  expect press_all(edit composer, keys) == ""
  composer
}

test "compose follows the keyboard's tables" {
  (keys, word) = each(cases)
  expect keyboard.compose(keys) == word
  expect Keyboard { scheme: telex, convention: :modern }.compose(keys) != word
}

test "a preview follows the keyboard's tables" {
  (keys, word) = each(cases + [("kroo", "krô"), ("kruw", "krư"), ("huowc", "huơc"), ("too", "too")])
  expect after_typing(keys).preview() == word
}

test "a word is finished by the keyboard's tables" {
  (keys, word) = each(cases + [("kroo", "kroo")])
  var finished = after_typing(keys), ended = after_typing(keys)
  expect finished.finish() == word
  expect ended.press('.') == "{word}."
}

test "keystrokes follow the keyboard's tables" {
  (keys, word) = each(cases)
  expect keyboard.keystrokes(word) == keys
  expect keyboard.keystrokes_lossy(word) == keys
}

test "keystrokes take the user's syllables in either convention, and no others" {
  either = Keyboard { ..keyboard, convention: each(Convention.all) }
  expect either.keystrokes("kròa kroà hòa hoà việt as") == "kroaf kroaf hòa hoà việt as"
}

test "the keyboard's tables decide which words can't be typed" {
  expect keyboard.keystrokes("as kruw") fails Untypable { word: "kruw" }
  expect keyboard.keystrokes_lossy("krư kruw") == "kruw kruw"
}

test "a preview shows a valid word as it would be finished" {
  vowels = [Vowels { letters: "uơ", endings: ["n"] }, Vowels { letters: "ươ", endings: ["ng"] }]
  endings = [Ending { letters: "n" }, Ending { letters: "ng" }]
  both = Tables.new([Onset { letters: "h" }], vowels, endings)

  var composer = Composer.new(Keyboard { ..keyboard, tables: both })
  _ = press_all(edit composer, "huown")
  expect composer.preview() == "huơn"
  _ = composer.press('g')
  expect composer.preview() == "hương"
  expect composer.backspace() and composer.finish() == "huơn"
}
