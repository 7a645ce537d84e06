// Checks that a long text isn't slowed down by syllables whose usual keys can't be used, whatever
// the reason. This is a script because a test's clock is simulated.

import viettone { Keyboard, Scheme, telex }
import ../tests/schemes { digit_tones }

const repeats = 10_000

// The slowdown should be near 1. A search for each occurrence makes it ten or more.
const most_slowdown = 3

type Call = strict | lossy | escaping

// No key takes a tone off, so with "nghifng" listed, nghiêng has no keys. The u of ưu
// would take the horn back, and the first key for đ has no capital.
const awkward: Scheme = Scheme.new(
  tones: digit_tones,
  shapes: [('6', 'â'), ('6', 'ô'), ('7', 'ơ'), ('u', 'ư'), ('8', 'ă')],
  shortcuts: [('f', 'ê'), ('9', 'đ'), ('z', 'đ')],
) catch e {
  panic("{e}")
}

fn timed_keystrokes(text: Str, scheme: Scheme, call: Call) -> (Text, Duration) {
  keyboard = Keyboard {
    scheme: if call == :escaping { scheme.with_escape('\\') } else { scheme },
    convention: :traditional,
  }

  start = Clock.monotonic()
  keys = if call == :lossy { keyboard.keystrokes_lossy(text) } else { keyboard.keystrokes(text) }
  (keys, Clock.monotonic() - start)
}

// Compares the time with that of plain Telex. A busy machine can slow one run, so it gets three.
fn is_quick(phrase: Str, phrase_keys: Str, scheme: Scheme, call: Call) -> Bool {
  text = phrase.repeat(repeats)
  for _ in 0..3 {
    (_, usual) = timed_keystrokes(text, telex, call)
    (keys, taken) = timed_keystrokes(text, scheme, call)
    Console.print("{phrase}{call}: {taken}, against {usual} in plain Telex")
    if keys != phrase_keys.repeat(repeats) {
      Console.print("the keys are wrong: {keys.first_bytes(60)}")
      return false
    }

    if taken <= usual * most_slowdown { return true }
  }

  false
}

fn main() -> u8 {
  listing = telex.with_foreign_words(["nghieeng", "cos"])
  keyless = awkward.with_foreign_words(["nghifng"])
  var results = List<Bool>()
  for call in Call.all {
    results.push(is_quick("nghiêng có ", "nghieneg cofs ", listing, call))
    results.push(is_quick("Có ://CÓ/có ", "Cofs ://COfs/cofs ", listing, call))
    results.push(is_quick("cứu ", "cuuuu1 ", awkward, call))
  }

  // A search may find nothing, or be for a piece of a cut word.
  results.push(is_quick("nghiêng ", "nghiêng ", keyless, :lossy))
  results.push(is_quick("nghiêng ", `\nghiêng `, keyless, :escaping))
  results.push(is_quick("cứux ", `cuuuu1\x `, awkward, :escaping))
  results.push(is_quick("Đ ", `Z\ `, awkward, :escaping))
  if results.has(false) { 1 } else { 0 }
}
