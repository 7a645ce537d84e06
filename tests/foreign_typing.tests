import viettone { BadForeignWord, Composer, telex, vni }
import ./helpers { check_types, listing, press_all, with_escape }

test "a listed word comes out as typed, in any case" {
  keyboard = each(listing(), with_escape(listing()))
  check_types("Guwir list ddeens test@mail.com", "Gửi list đến test@mail.com", keyboard)
  check_types("List LIST lIsT (tree)", "List LIST lIsT (tree)", keyboard)
  check_types("gia6y1 A4, A5", "giấy A4, Ạ", listing(["a4"], vni))
}

test "only a whole word matches" {
  check_types("lits treen tets rest", "lít trên tét rét", listing())
  check_types("lis tre trees", "lí tre trế", listing())
  check_types("as has", "as há", listing(["as"]))
}

test "a list may be empty, or have repeats and words that need no listing" {
  check_types("list Windows test", "list Windows tét", listing(["list", "LIST", "Windows"]))
  check_types("list", "lít", listing([]))
}

test "an entry that isn't ASCII letters and digits is refused, and named" {
  entry =
    each("e-mail", "café", "a b", "", "list\n", "\u{212a}", "４", "@", "[", "`", "\{", "/", ":")
  expect telex.with_foreign_words([entry]) fails BadForeignWord { entry }
  expect "{BadForeignWord { entry }}".contains("\"{entry}\"")
}

test "the first bad entry is the one that's named" {
  expect telex.with_foreign_words(["test", "e-mail", "café"]) fails BadForeignWord {
    entry: "e-mail",
  }
}

test "a later list replaces an earlier one, and leaves the escape key" {
  check_types(`list rest \test`, "lít rest test", listing(["rest"], with_escape(listing()).scheme))
}

test "a list may have thousands of words, which needn't be literals" {
  words: List<Text> = List.filled_by(10_000, number => "a{number}")
  check_types("a1 A5454 a12121", "a1 A5454 á", listing(words, vni))
}

test "a preview is judged afresh after each key or backspace" {
  var composer = Composer.new(each(listing(), with_escape(listing())))
  expect press_all(edit composer, "lis") == "" and composer.preview() == "lí"
  expect composer.press('t') == "" and composer.preview() == "list"
  expect composer.backspace() and composer.preview() == "lí"
  expect composer.finish() == "lí"

  expect press_all(edit composer, "treen") == "" and composer.preview() == "trên"
  expect composer.backspace() and composer.preview() == "tree"
  expect composer.press(' ') == "tree "
}

test "neither a cut word nor its pieces are looked up" {
  check_types(`list\ test\ddoo \list list`, "lít tétđô list list", with_escape(listing()))
  check_types(`lis\t x\list`, "lít xlít", with_escape(listing()))
  check_types(`dd\ 100\dd dd`, "đ 100đ dd", with_escape(listing(["dd"])))
}

test "a word that no escape cuts is looked up, even among escapes" {
  check_types(`list\\tree \as/\test as\/list`, `list\tree as/test á/list`, with_escape(listing()))
}

test "after an escape, a preview looks up a whole word and not a piece" {
  (keys, shown) = each(
    (`list\`, "lít"),
    (`list\\`, `list\`),
    (`x\list`, "xlít"),
    (`x\vieet`, "xviêt"),
    (`\as/\list`, "as/list"),
    (`\as/\vieet`, "as/vieet"),
  )

  var composer = Composer.new(with_escape(listing(["list", "vieet"])))
  expect press_all(edit composer, keys) == "" and composer.preview() == shown
}

test "taking back the escape that cut a listed word brings the word back" {
  var composer = Composer.new(with_escape(listing()))
  expect press_all(edit composer, `list\`) == ""
  expect composer.backspace() and composer.preview() == "list" and composer.finish() == "list"
}
