import random
import unicode

const no_onset = Onset { letters: "" }
const no_ending = Ending { letters: "" }
const open_a = Vowels { letters: "a", endings: [""] }

fn small_tables() -> Tables {
  Tables.new(
    [no_onset, Onset { letters: "t" }, Onset { letters: "gh", before: "eê" }],
    [
      Vowels { letters: "a", endings: ["", "t"] },
      Vowels { letters: "ê", endings: [""] },
      Vowels { letters: "ê", endings: ["t"], after: ["t"] },
    ],
    [no_ending, Ending { letters: "t", tones: [:acute, :dot] }],
  )
}

fn Tables.accepts(self, word: Str) -> Bool { @recognize(word.char_list()) is not none }

test "a syllable is valid when its parts go together" {
  expect small_tables().accepts(each("a", "tã", "át", "Ghế", "TẾT"))
}

test "each restriction in the tables refuses a word" {
  expect not small_tables().accepts(each("", "t", "ba", "te", "tan", "gha", "ghết", "tat", "tàt"))
}

test "an entry may be in capitals or decomposed" {
  vowels = Vowels { letters: "E\u{302}", endings: [""] }
  expect Tables.new([Onset { letters: "Đ" }], [vowels], [no_ending]).accepts("để")
}

test "the vowels that may follow an onset may be in capitals or decomposed" {
  onset = Onset { letters: "gh", before: "E\u{302}" }
  tables = Tables.new([onset], [open_a, Vowels { letters: "ê", endings: [""] }], [no_ending])
  expect tables.accepts("ghế") and not tables.accepts("gha")
}

test "a row may name an onset or an ending in another case" {
  vowels = Vowels { letters: "a", endings: ["t"], after: ["đ"] }
  expect Tables.new([Onset { letters: "Đ" }], [vowels], [Ending { letters: "T" }]).accepts("đạt")
}

test "two entries for an ending both count, whatever their case" {
  endings = [Ending { letters: "t", tones: [:acute] }, Ending { letters: "T", tones: [:dot] }]
  tables = Tables.new([no_onset], [Vowels { letters: "a", endings: ["t"] }], endings)
  expect tables.accepts(each("át", "ạt"))
}

test "empty tables allow nothing" { expect not Tables.new([], [], []).accepts("a") }

test "an entry with the wrong kind of letter is refused" {
  onset = each("ta", "t-", "ngi", "qa", "qua", "gu", "gia")
  expect Tables.new([Onset { letters: onset }], [open_a], [no_ending]) fails :bad_onset(_)

  vowels = Vowels { letters: each("", "á", "an"), endings: [""] }
  expect Tables.new([no_onset], [vowels], [no_ending]) fails :bad_vowels(_)
}

test "a bad entry is refused even if no syllable uses it" {
  expect Tables.new([Onset { letters: "a" }], [], []) fails :bad_onset("a")
  expect Tables.new([Onset { letters: "k", before: "e i" }], [], []) fails :bad_vowels("e i")
  expect Tables.new([], [], [Ending { letters: "i" }]) fails :bad_ending("i")
  expect Tables.new([], [], [Ending { letters: "n-" }]) fails :bad_ending("n-")
}

test "a reference to a missing entry is refused" {
  expect Tables.new([no_onset], [open_a], []) fails :unlisted_ending("")

  after_qu = Vowels { ..open_a, after: ["qu"] }
  expect Tables.new([no_onset], [after_qu], [no_ending]) fails :unlisted_onset("qu")
}

fn Tables.begins(self, word: Str) -> Bool { @can_begin(word.char_list().map(c => Letter(c))) }

test "a beginning may lack letters and shapes, but can't have wrong ones" {
  expect small_tables().begins(each("g", "Gh", "ghe", "ghê", "tet"))
  expect not small_tables().begins(each("h", "gha", "ghet", "tâ", "tatt"))
}

test "an ending that allows no tone begins nothing" {
  closed_a = Vowels { letters: "a", endings: ["", "t"] }
  tables = Tables.new([no_onset], [closed_a], [no_ending, Ending { letters: "t", tones: [] }])
  expect tables.begins("a") and not tables.begins("at")
}

test "an error names the entry at fault" {
  error = each(
    TableError.bad_onset("zz"),
    :bad_vowels("zz"),
    :bad_ending("zz"),
    :unlisted_onset("zz"),
    :unlisted_ending("zz"),
  )
  expect "{error}".contains("\"zz\"")
}

// The typing rules are proved in terms of allows and can_begin, so those two are compared here with
// the rows themselves. There are few parts, so that rows often overlap, as g + ia and gi + a do.
const some_onsets: List<Text> = ["", "d", "đ", "g", "gi"]
const some_vowels: List<Text> = ["a", "â", "ă", "ia", "iâ"]
const some_endings: List<Text> = ["", "d", "dg"]

data Rows { onsets: List<Onset>, vowels: List<Vowels>, endings: List<Ending> }

// The same letters often have two rows, and a list may come out empty.
fn random_rows(seed: u64) -> Rows {
  var rng = random.new(seed), rows = Rows { onsets: [], vowels: [], endings: [] }
  for letters in some_onsets + about_half(some_onsets, edit rng) {
    before = about_half(["a", "â", "ă", "i"], edit rng).join("")
    rows.onsets.push(Onset { letters, before: if before == "" { none } else { before } })
  }

  for letters in about_half(some_vowels + some_vowels, edit rng) {
    after = if rng.below(2) == 0 { none } else { about_half(some_onsets, edit rng) }
    rows.vowels.push(Vowels { letters, endings: about_half(some_endings, edit rng), after })
  }

  for letters in some_endings + about_half(some_endings, edit rng) {
    rows.endings.push(Ending { letters, tones: about_half([Tone.level, :acute, :dot], edit rng) })
  }

  rows
}

fn about_half<T: Owned + Copy>(items: [T], edit rng: random.Rng) -> List<T> {
  var chosen = List<T>()
  for item in items {
    if rng.below(2) == 0 { chosen.push(item) }
  }

  chosen
}

// Puts each entry, and each mention of one, in either case and either normal form.
fn Rows.respelled(self, seed: u64) -> Rows {
  var rng = random.new(seed), rows = copy self
  for edit onset in rows.onsets {
    respell(edit onset.letters, edit rng)
    if edit onset.before is some(next) { respell(edit next, edit rng) }
  }

  for edit row in rows.vowels {
    respell(edit row.letters, edit rng)
    for edit name in row.endings { respell(edit name, edit rng) }
    if edit row.after is some(names) {
      for edit name in names { respell(edit name, edit rng) }
    }
  }

  for edit ending in rows.endings { respell(edit ending.letters, edit rng) }

  rows
}

fn respell(edit entry: Text, edit rng: random.Rng) {
  if rng.below(2) == 0 { entry = unicode.upper(entry) }
  if rng.below(2) == 0 { entry = unicode.nfd(entry) }
}

fn Rows.syllables(self) -> Set<(Text, Tone)> {
  var found = Set<(Text, Tone)>()
  for onset in @onsets {
    for row in @vowels {
      if onset.before is some(next) and not next.contains(row.letters.first_chars(1)) { continue }
      if row.after is some(names) and not names.has(onset.letters) { continue }
      for ending in @endings.filter(ending => row.endings.has(ending.letters)) {
        for tone in ending.tones {
          found.add((onset.letters + row.letters + ending.letters, tone))
        }
      }
    }
  }

  found
}

// Each start of each word, with any of its shapes left off.
fn starts_of(words: [Text]) -> Set<Text> {
  var found = Set<Text>()
  for word in words {
    var starts: List<Text> = [""]
    for c in word.chars {
      plain = if c == 'đ' { 'd' } else { unicode.nfd("{c}").char_list()[0] }
      starts = starts.flat_map(start => ["{start}{c}", "{start}{plain}"])
      found.extend(starts)
    }
  }

  found
}

const all_candidates: List<Text> = starts_of(
  some_onsets.flat_map(
    onset => some_vowels.flat_map(vowels => some_endings.map(ending => onset + vowels + ending))
  )
).keys()

test "the lookups agree with any rows" (seed: u64, is_capital: Bool) {
  rows = random_rows(seed)
  tables = Tables.new(rows.onsets, rows.vowels, rows.endings)
  valid = rows.syllables()
  starts = starts_of(valid.keys().map(((word, _)) => word))
  for word in all_candidates {
    cased = if is_capital { unicode.upper(word) } else { word }
    spelled = cased.char_list().map(c => Letter(c))
    expect tables.can_begin(spelled) == starts.has(word)
    expect tables.allows_some_tone(spelled) == Tone.all.any(tone => valid.has((word, tone)))
    if not spelled.any(letter => is_vowel(letter)) { continue }
    for tone in Tone.all {
      expect tables.allows(Syllable { letters: spelled, tone }) == valid.has((word, tone))
    }
  }
}

test "tables don't depend on the case or the normal form of their rows" (seed: u64) {
  rows = random_rows(seed)
  other = rows.respelled(seed)
  expected = Tables.new(rows.onsets, rows.vowels, rows.endings)
  expect Tables.new(other.onsets, other.vowels, other.endings) == expected
}
