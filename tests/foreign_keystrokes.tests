import viettone { Scheme, Untypable, vni }
import ./helpers { check_keys, listing, with_escape }
import ./schemes { digit_tones, f_shortcut_scheme }

test "a listed word is its own keystrokes" {
  keyboard = each(listing(), with_escape(listing()))
  check_keys("Gửi list đến test@mail.com", "Guwir list ddeens test@mail.com", keyboard)
  check_keys("List LIST lIsT (tree)", "List LIST lIsT (tree)", keyboard)
  check_keys("giấy A4", "gia6y1 A4", listing(["a4"], vni))
}

test "a listed word is its own keystrokes even if it's a syllable with other keys" {
  check_keys("xoong Xoong boong", "xoong Xoong booong", listing(["xoong"]))
}

test "a word that isn't listed is still untypable" {
  expect listing().keystrokes("rest") fails Untypable { word: "rest" }
  expect listing().keystrokes_lossy("list rest thử") == "list rest thuwr"
}

test "a listed word neither starts keeping nor stops it" {
  check_keys("test/thử", "test/thuwr", with_escape(listing()))
  check_keys("rest/test/thử", `\rest/test/\thuwr`, with_escape(listing()))
  check_keys(`rest/xoong list\`, `\rest/xoong list\\`, with_escape(listing(["xoong", "list"])))
}

test "a cut word has the keys that it has with no list" {
  keyboard = with_escape(listing(["tree", "xoong", "list", "es", "dd"]))
  check_keys("trêé xoongé listé đ 100đ", `tree\es xooong\es li\st\es dd\ 100\dd`, keyboard)
}

test "a syllable whose usual keys are listed gets others" {
  check_keys(
    "trê Trê TRÊ trên lít",
    "treefz Treefz TREefz treen lits",
    each(listing(), with_escape(listing())),
  )
  check_keys("xông xoong", "xongo xoong", listing(["xoong"]))
  check_keys("giấy Ã", "gia6y1 A14", listing(["a4"], vni))
}

test "listing an untypable word gives keys both to it and to the syllable that it typed" {
  expect listing([]).keystrokes("lăk lawk") fails Untypable { word: "lawk" }
  check_keys("lăk lawk", "lakw lawk", listing(["lawk"]))
}

test "a syllable that comes again gets the keys for its own case and tone" {
  keyboard = listing(["tree", "trees", "cos"])
  check_keys("trê Trê trế có ".repeat(3), "treefz Treefz trese cofs ".repeat(3), keyboard)
}

test "a syllable's other keys avoid the list too" {
  check_keys("trê", "treerz", listing(["tree", "treefz", "TREEJZ"]))

  // The usual keys only begin this word.
  check_keys("trê", "tree", listing(["trees"]))
}

test "a syllable's keys may begin with a listed word" {
  check_keys("lít", "lifst", listing(["lits", "list", "lif", "lifs"]))
}

test "a syllable whose only keys are listed is untypable, or is kept" {
  keyboard = listing(["mf"], f_shortcut_scheme())
  expect keyboard.keystrokes("mê") fails Untypable { word: "mê" }
  expect keyboard.keystrokes_lossy("mê mế") == "mê mf1"
  check_keys("mê mế", `\mê mf1`, with_escape(keyboard))
}

test "a syllable's keys as a word don't stand in for its keys as a piece, or the other way" {
  // The second u of cứu would take the horn back, so it needs a search with or without the list.
  shapes = [('6', 'â'), ('6', 'ê'), ('6', 'ô'), ('7', 'ơ'), ('u', 'ư'), ('8', 'ă'), ('9', 'đ')]
  keyboard = with_escape(listing(["cuuuu1"], Scheme.new(digit_tones, shapes)))
  check_keys("cứu cứux cứu", `cuuu1u cuuuu1\x cuuu1u`, keyboard)
  check_keys("cứux cứu", `cuuuu1\x cuuu1u`, keyboard)
}

test "keys are found past thousands of listed words that would type the syllable" {
  var words: List<Text> = ["a"], longest: List<Text> = ["a"]
  for _ in 0..5 {
    longest = longest.flat_map(word => "012345".char_list().map(key => "{word}{key}"))
    words.extend(longest)
  }

  check_keys("á", "a101021", listing(words, vni))
}

test "a very long entry is its own keys, and doesn't hold up the search for others" {
  long = "a" + "sf".repeat(50_000) + "s"
  check_keys("á {long}", "afs {long}", listing(["as", long]))
}
