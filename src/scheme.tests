const tones: List<(Char, Tone)> = vni.tones
const shapes: List<(Char, Char)> = vni.shapes.map(((key, letter)) => (key, Char(letter)))

expect telex.tone_for('S') == :acute and telex.tone_for('a') is none
expect telex.shape_for('w', 'O') == 'ơ' and telex.shape_for('W', 'â') == 'ă'
expect telex.shape_for('w', 'e') is none
expect telex.shortcut_for('w') == 'ư' and vni.shortcut_for('w') is none

test "a mark may have several keys, given in either case" {
  scheme = Scheme.new(tones + [('S', :acute)], shapes + [('A', 'Â')])
  expect scheme.tone_for('s') == :acute and scheme.tone_for('1') == :acute
  expect scheme.shape_for('a', 'a') == 'â'
}

test "a pair may be listed twice" {
  scheme = Scheme.new(tones + tones, shapes + shapes, [('w', 'ư'), ('W', 'Ư')])
  expect meanings(scheme) == "{meanings(vni)} w:+ư"
}

test "keys are letters or digits, and type shaped letters" {
  expect Scheme.new(tones + [('.', :dot)], shapes) fails :bad_key('.')
  expect Scheme.new(tones, shapes + [('q', each('a', 'ấ', 'ñ'))]) fails :not_shaped(_)
}

test "a key can't have meanings that hide each other" {
  expect Scheme.new(tones + [('1', :dot)], shapes) fails :ambiguous_key('1')
  expect Scheme.new(tones, shapes + [('1', 'â')]) fails :ambiguous_key('1')
  expect Scheme.new(tones, shapes + [('6', 'ă')]) fails :ambiguous_key('6')
  expect Scheme.new(tones, shapes, [('1', 'ư')]) fails :ambiguous_key('1')
  expect Scheme.new(tones, shapes, [('w', 'ư'), ('w', 'ơ')]) fails :ambiguous_key('w')
}

test "every mark needs a key" {
  expect Scheme.new(tones[1..], shapes) fails :missing_tone(:acute)
  expect Scheme.new(tones, shapes[1..]) fails :missing_letter('â')
  expect Scheme.new(tones, shapes[1..], [('q', 'â')]).shortcut_for('q') == 'â'
}

test "no mark or shaped letter can be left out" {
  (_, tone) = each(tones.filter(pair => pair.1 != :level))
  expect Scheme.new(tones.filter(pair => pair.1 != tone), shapes) fails :missing_tone(_)

  letter = each('ă', 'â', 'đ', 'ê', 'ô', 'ơ', 'ư')
  expect Scheme.new(tones, shapes.filter(pair => pair.1 != letter)) fails :missing_letter(_)
}

test "just the ASCII letters and digits can be keys" {
  for code in 0..0x200 {
    key = Char.of(u32(code)) else panic("no character")
    if code < 128 and (u8(code).is_letter() or u8(code).is_digit()) {
      expect Scheme.new([(key, :acute)], []) fails :missing_tone(:grave)
    } else {
      expect Scheme.new([(key, :acute)], []) fails :bad_key(_)
    }
  }
}

test "the ready-made schemes have the usual keys, and no others" {
  expect meanings(telex) == "a:â d:đ e:ê f:grave j:dot o:ô r:hook s:acute w:ăơư+ư x:tilde z:level"
  expect meanings(vni) == "0:level 1:acute 2:grave 3:hook 4:tilde 5:dot 6:âêô 7:ơư 8:ă 9:đ"
}

fn meanings(scheme: Scheme) -> Text {
  var entries = List<Text>()
  for key in "0123456789abcdefghijklmnopqrstuvwxyz".chars {
    var meant = copy (scheme.tone_for(key)?.name else "")
    for base in "adeou".chars {
      if scheme.shape_for(key, Letter(base)) is some(shaped) { meant.push_char(shaped) }
    }

    if scheme.shortcut_for(key) is some(letter) { meant.add("+{letter}") }
    if meant != "" { entries.push("{key}:{meant}") }
  }

  entries.join(" ")
}

test "an error names the key or the mark at fault" {
  error =
    each(SchemeError.bad_key('#'), :not_shaped('#'), :ambiguous_key('#'), :missing_letter('#'))
  expect "{error}".contains("'#'")
  expect "{SchemeError.missing_tone(:hook)}" == "no key types the hook tone"
}
