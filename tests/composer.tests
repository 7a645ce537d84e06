import unicode
import viettone { Composer, Keyboard, telex }
import ./helpers { press_all, telex_keyboard }

const modern = Keyboard { scheme: telex, convention: :modern }

fn previews(keys: Str, keyboard: Keyboard = telex_keyboard) -> Text {
  var composer = Composer.new(keyboard), shown = List<Text>()
  for key in keys.chars {
    expect composer.press(key) == ""
    shown.push(composer.preview())
  }

  shown.join(" ")
}

test "the mark moves as letters arrive" {
  expect previews("hofan") == "h ho hò hòa hoàn"
  expect previews("hofan", modern) == "h ho hò hoà hoàn"
  expect previews("tujyeet") == "t tu tụ tụy tuỵe tuyệ tuyệt"
  expect previews("gifa") == "g gi gì già"
  expect previews("nguwfoi") == "n ng ngu ngư ngừ ngừo người"
}

test "a word goes back to its keys once it can't become a syllable" {
  expect previews("texts") == "t te tẽ tẽt tét"
  expect previews("user") == "u ú úe ủe"
  expect previews("server") == "s se sẻ serv serve server"
}

test "a word is made final by the key after it, or by finish" {
  var composer = Composer.new(telex_keyboard)
  expect "ddi, vieet".char_list().map(key => composer.press(key)).join("|") == "|||đi,| |||||"
  expect composer.preview() == "viêt"
  expect composer.finish() == "vieet"
  expect composer.preview() == "" and composer.finish() == ""
}

test "backspace takes back one key" {
  var composer = Composer.new(telex_keyboard), shown = List<Text>()
  _ = press_all(edit composer, "hoafnk")
  while composer.backspace() { shown.push(composer.preview()) }
  expect shown == ["hoàn", "hòa", "hoa", "ho", "h", ""]
}

test "a final k is previewed with any tone, but finished only with one that it allows" {
  expect previews("DDawkj") == "D Đ Đa Đă Đăk Đặk"

  (keys, shown, finished) = each(("DDawkj", "Đặk", "Đặk"), ("DDawkf", "Đằk", "DDawkf"))
  var composer = Composer.new(telex_keyboard)
  _ = press_all(edit composer, keys)
  expect composer.preview() == shown and composer.finish() == finished

  _ = press_all(edit composer, keys)
  expect composer.backspace() and composer.preview() == "Đăk" and composer.finish() == "Đăk"
}

const likely_keys = "aaeoouuiywwsfrxjzddnghtcqOW ,1ờ\u{301}\u{fe0f}\u{20e3}"

type Step = press(u8) | press_any(Char) | backspace

test "typing a key at a time gives the same text as all at once" (steps: List<Step>) {
  choices = likely_keys.char_list()
  var composer = Composer.new(modern), keys = "", text = ""
  for step in steps {
    key = match step {
      :press(pick) => choices[Int(pick) % choices.size]
      :press_any(c) => c
      :backspace => {
        if composer.backspace() { _ = keys.pop() }
        continue
      }
    }

    keys.push_char(key)
    text.add(composer.press(key))
  }

  expect text + composer.finish() == modern.compose(keys)
}
