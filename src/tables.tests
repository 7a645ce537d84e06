const no_onset = Onset { letters: "" }
const no_ending = Ending { letters: "" }
const open_a = Vowels { letters: "a", endings: [""] }

fn small_tables() -> Tables {
  Tables.new(
    [no_onset, Onset { letters: "t" }, Onset { letters: "gh", before: "eê" }],
    [
      Vowels { letters: "a", endings: ["", "t"] },
      Vowels { letters: "ê", endings: [""] },
      Vowels { letters: "ê", endings: ["t"], after: ["t"] },
    ],
    [no_ending, Ending { letters: "t", tones: [:acute, :dot] }],
  )
}

fn Tables.accepts(self, word: Str) -> Bool { @recognize(word.char_list()) is not none }

test "a syllable is valid when its parts go together" {
  expect small_tables().accepts(each("a", "tã", "át", "Ghế", "TẾT"))
}

test "each restriction in the tables refuses a word" {
  expect not small_tables().accepts(each("", "t", "ba", "te", "tan", "gha", "ghết", "tat", "tàt"))
}

test "an entry may be in capitals or decomposed" {
  vowels = Vowels { letters: "E\u{302}", endings: [""] }
  expect Tables.new([Onset { letters: "Đ" }], [vowels], [no_ending]).accepts("để")
}

test "empty tables allow nothing" { expect not Tables.new([], [], []).accepts("a") }

test "an entry with the wrong kind of letter is refused" {
  onset = each("ta", "t-", "ngi")
  expect Tables.new([Onset { letters: onset }], [open_a], [no_ending]) fails :bad_onset(_)

  vowels = Vowels { letters: each("", "á", "an"), endings: [""] }
  expect Tables.new([no_onset], [vowels], [no_ending]) fails :bad_vowels(_)
}

test "a bad entry is refused even if no syllable uses it" {
  expect Tables.new([Onset { letters: "a" }], [], []) fails :bad_onset("a")
  expect Tables.new([Onset { letters: "k", before: "e i" }], [], []) fails :bad_vowels("e i")
  expect Tables.new([], [], [Ending { letters: "i" }]) fails :bad_ending("i")
}

test "a reference to a missing entry is refused" {
  expect Tables.new([no_onset], [open_a], []) fails :unlisted_ending("")

  after_qu = Vowels { ..open_a, after: ["qu"] }
  expect Tables.new([no_onset], [after_qu], [no_ending]) fails :unlisted_onset("qu")
}

fn Tables.begins(self, word: Str) -> Bool { @can_begin(word.char_list().map(c => Letter(c))) }

test "a beginning may lack letters and shapes, but can't have wrong ones" {
  expect small_tables().begins(each("g", "Gh", "ghe", "ghê", "tet"))
  expect not small_tables().begins(each("h", "gha", "ghet", "tâ", "tatt"))
}
