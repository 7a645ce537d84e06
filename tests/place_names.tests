import viettone { Composer, Keyboard, Parts, standard_tables, telex, vni }

const keyboard = Keyboard { scheme: telex, convention: :traditional }

test "a final k may have no tone mark, but follows only đă and lă" {
  keys = "DDawk Noong, DDawks Lawks, lawk DDawkf Tawk bawc"
  text = "Đăk Nông, Đắk Lắk, lăk DDawkf Tawk bawc"
  expect keyboard.compose(keys) == text

  var composer = Composer.new(keyboard), typed = ""
  for key in keys.chars { typed.add(composer.press(key)) }
  expect typed + composer.finish() == text

  expect Keyboard { ..keyboard, scheme: vni }.compose("D9a8k La8k") == "Đăk Lăk"
}

test "Đăk and Lăk are syllables, with the usual keys" {
  scheme = each(telex, telex.with_escape('\\'))
  expect Keyboard { ..keyboard, scheme }.keystrokes("Đăk Nông, Đăk Lăk")
    == "Ddawk Noong, Ddawk Lawk"
  expect standard_tables.split("Đăk")
    == Parts { onset: "Đ", vowels: "ă", ending: "k", tone: :level }
}
