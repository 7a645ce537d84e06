const tones: List<(Char, Tone)> = vni.tones
const shapes: List<(Char, Char)> = vni.shapes.map(((key, letter)) => (key, Char(letter)))

expect telex.tone_for('S') == :acute and telex.tone_for('a') is none
expect telex.shape_for('w', 'O') == 'ơ' and telex.shape_for('W', 'â') == 'ă'
expect telex.shape_for('w', 'e') is none
expect telex.shortcut_for('w') == 'ư' and vni.shortcut_for('w') is none

test "a mark may have several keys, given in either case" {
  scheme = Scheme.new(tones + [('S', :acute)], shapes + [('A', 'Â')])
  expect scheme.tone_for('s') == :acute and scheme.tone_for('1') == :acute
  expect scheme.shape_for('a', 'a') == 'â'
}

test "keys are letters or digits, and type shaped letters" {
  expect Scheme.new(tones + [('.', :dot)], shapes) fails :bad_key('.')
  expect Scheme.new(tones, shapes + [('q', each('a', 'ấ', 'ñ'))]) fails :not_shaped(_)
}

test "a key can't have meanings that hide each other" {
  expect Scheme.new(tones + [('1', :dot)], shapes) fails :ambiguous_key('1')
  expect Scheme.new(tones, shapes + [('1', 'â')]) fails :ambiguous_key('1')
  expect Scheme.new(tones, shapes + [('6', 'ă')]) fails :ambiguous_key('6')
  expect Scheme.new(tones, shapes, [('1', 'ư')]) fails :ambiguous_key('1')
  expect Scheme.new(tones, shapes, [('w', 'ư'), ('w', 'ơ')]) fails :ambiguous_key('w')
}

test "every mark needs a key" {
  expect Scheme.new(tones[1..], shapes) fails :missing_tone(:acute)
  expect Scheme.new(tones, shapes[1..]) fails :missing_letter('â')
  expect Scheme.new(tones, shapes[1..], [('q', 'â')]).shortcut_for('q') == 'â'
}
