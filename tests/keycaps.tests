// A keycap such as 1️⃣ is a digit and U+20E3. Its long form has U+FE0F between them.

import viettone { Composer, Keyboard, normalize, standard_tables }
import ./helpers { check_types, press_all, telex_keyboard, vni_keyboard }

test "a word may come straight after a short keycap" {
  check_types("1\u{20e3}Hoaf", "1\u{20e3}Hòa", telex_keyboard)
  expect normalize("1\u{20e3}Hòa", :modern, standard_tables) == "1\u{20e3}Hoà"
  expect telex_keyboard.keystrokes("1\u{20e3}Hòa") == "1\u{20e3}Hoaf"
  expect vni_keyboard.compose("so1\u{20e3}") == "so1\u{20e3}"
}

const keycap_ends: List<Text> = ["\u{20e3}", "\u{fe0f}\u{20e3}"]

test "any keycap is a digit to the word before it, and a gap to the word after it" {
  keyboard = each(telex_keyboard, vni_keyboard)
  keycap = "{each(0..=9)}{each(keycap_ends)}"

  // In VNI, each digit would be a key to "dò" or to "da". The digit makes "hòan" no syllable.
  start = each("", "dò", "da", "hoaf", "hòan", "12", keycap) + keycap
  keys = start + keyboard.keystrokes("Việt")
  text = start + "Việt"
  check_types(keys, text, keyboard)
  expect keyboard.keystrokes(text) == keys and keyboard.keystrokes_lossy(text) == keys
  expect normalize(start + "Vịêt", keyboard.convention, standard_tables) == text
  expect standard_tables.split(start) is none and standard_tables.split(text) is none
}

type Digit = Int where 0 <= it <= 9
type Step = keys(u8) | keycap(Digit) | backspace

const fragments = " |so|hoa|f|as|2|hòa|#|\u{301}|\u{20e3}".split_text("|")

// Lists all that a caller sees, from the composer after each step and then from each other call.
fn answers(steps: [Step], keycap_end: Str, keyboard: Keyboard) -> List<Text> {
  var composer = Composer.new(keyboard), text = "", seen = List<Text>()
  for step in steps {
    keys = match step {
      :keys(pick) => fragments[Int(pick) % fragments.size]
      :keycap(digit) => "{digit}{keycap_end}"
      :backspace => {
        seen.push("{composer.backspace()} {composer.preview()}")
        continue
      }
    }

    text.add(keys)
    seen.push(press_all(edit composer, keys))
    seen.push(composer.preview())
  }

  strict = keyboard.keystrokes(text) catch e { "{e}" }
  normal = normalize(text, keyboard.convention, keyboard.tables)
  seen
    + [composer.finish(), keyboard.compose(text), normal, strict, keyboard.keystrokes_lossy(text)]
}

test "both forms of a keycap act alike in every call" (steps: List<Step>, is_telex: Bool) {
  keyboard = if is_telex { telex_keyboard } else { vni_keyboard }
  long = answers(steps, "\u{fe0f}\u{20e3}", keyboard)
  expect answers(steps, "\u{20e3}", keyboard) == long.map(answer => answer.replace("\u{fe0f}", ""))
}
