// Checks that a long text isn't slowed down by syllables whose usual keys can't be used. This is a
// script because a test's clock is simulated.

import viettone { Keyboard, Scheme, telex }

const repeats = 10_000

// The slowdown should be near 1, and was near 100 when each occurrence had its own search.
const most_slowdown = 3

fn timed_keystrokes(text: Str, scheme: Scheme) -> (Text, Duration) {
  start = Clock.monotonic()
  keys = Keyboard { scheme, convention: :traditional }.keystrokes(text)
  (keys, Clock.monotonic() - start)
}

fn main() -> u8 {
  text = "nghiêng có ".repeat(repeats)
  (_, usual) = timed_keystrokes(text, telex)
  (keys, taken) = timed_keystrokes(text, telex.with_foreign_words(["nghieeng", "cos"]))
  Console.print("{taken}, against {usual} with no list")
  if keys == "nghieneg cofs ".repeat(repeats) and taken <= usual * most_slowdown { 0 } else { 1 }
}
