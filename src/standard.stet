// The syllable parts of standard Vietnamese spelling. These tables allow some syllables that aren't
// words, since they only say which parts go together.

import ./letters { Tone }
import ./tables { Ending, Onset, Tables, Vowels }

pub const standard_onsets: List<Onset> = free_onsets + restricted_onsets

const free_onsets: List<Onset> =
  entries("- b ch d đ h kh l m n nh p ph r s t th tr v x").map(letters => Onset { letters })

const restricted_onsets: List<Onset> = [
  Onset { letters: "c", before: "aăâoôơuư" },
  Onset { letters: "k", before: "aeêiôy" },  // The a and ô are for names: Bắc Kạn, Mê Kông.
  Onset { letters: "g", before: "aăâioôơuư" },
  Onset { letters: "gh", before: "eêi" },
  Onset { letters: "gi", before: "aăâeêoôơuư" },
  Onset { letters: "ng", before: "aăâoôơuư" },
  Onset { letters: "ngh", before: "eêi" },
  Onset { letters: "qu", before: "aăâeêioôơy" },
]

pub const standard_vowels: List<Vowels> = [
  rows("a oa", "- c ch m n ng nh p t"),
  rows("e o ô u", "- c m n ng p t"),
  rows("ă â iê oă uô ươ", "c m n ng p t"),
  rows("ê", "- ch m n nh p t"),
  rows("i", "- c ch m n nh p t"),
  rows("ơ", "- m n p t"),
  rows("ư oe", "- c m n ng t"),
  rows("oo", "c ng"),
  rows("uâ", "n ng t"),
  rows("uê", "- ch n nh t"),
  rows("uy", "- ch n nh p t"),
  rows("uyê", "n t"),
  rows("y ai ao au ay âu ây eo êu ia iu oi ôi ơi ua ui uơ ưa ưi ưu", "-"),
  rows("iêu oai oao oay oeo uây uêu uôi ươi ươu uya uyu", "-"),
  rows("ă â yêu", "-", after: "-"),
  rows("yê", "m n ng t", after: "-"),
  rows("y", "ch n nh p t", after: "qu"),
  rows("yê", "n t", after: "qu"),
  rows("yu", "-", after: "qu"),
  rows("ă", "k", after: "đ l"),  // This is for Đắk Lắk.
].flat_map(group => group)

pub const standard_endings: List<Ending> = [
  ending_rows("- m n ng nh", Tone.all),
  ending_rows("c ch", [:acute, :dot]),
  ending_rows("k", [:level, :acute, :dot]),  // A name often has no mark here, as in Đăk Nông.
  ending_rows("p t", [:acute, :dot]),
].flat_map(group => group)

pub const standard_tables: Tables = Tables.new(
  standard_onsets, standard_vowels, standard_endings,
) catch e {
  panic("{e}")
}

fn rows(vowels: Str, endings: Str, after: Str? = none) -> List<Vowels> {
  entries(vowels).map(letters => {
    Vowels { letters, endings: entries(endings), after: after.map(onsets => entries(onsets)) }
  })
}

fn ending_rows(endings: Str, tones: [Tone]) -> List<Ending> {
  entries(endings).map(letters => Ending { letters, tones })
}

// A dash stands for the empty onset or ending.
fn entries(list: Str) -> List<Text> { list.words().map(entry => entry.replace("-", "")) }
