// A keycap such as 1️⃣ is a digit and U+20E3. Its long form has U+FE0F between them.

import viettone { Composer, Keyboard, normalize, standard_tables, telex, vni }

const telex_keyboard = Keyboard { scheme: telex, convention: :traditional }
const vni_keyboard = Keyboard { scheme: vni, convention: :modern }

fn typed_slowly(keys: Str, keyboard: Keyboard) -> Text {
  var composer = Composer.new(keyboard), typed = ""
  for key in keys.chars { typed.add(composer.press(key)) }
  typed + composer.finish()
}

test "a word may come straight after a short keycap" {
  expect telex_keyboard.compose("1\u{20e3}Hoaf") == "1\u{20e3}Hòa"
  expect typed_slowly("1\u{20e3}Hoaf", telex_keyboard) == "1\u{20e3}Hòa"
  expect normalize("1\u{20e3}Hòa", :modern, standard_tables) == "1\u{20e3}Hoà"
  expect telex_keyboard.keystrokes("1\u{20e3}Hòa") == "1\u{20e3}Hoaf"
  expect vni_keyboard.compose("so1\u{20e3}") == "so1\u{20e3}"
}
