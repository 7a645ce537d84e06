// The keys and schemes that several tests use. This isn't a .tests file, so that the script in
// test/ can import it too.

import viettone { Scheme, Tone }

// VNI's keys, without the 0 that takes a tone off.
pub const digit_tones: List<(Char, Tone)> = [
  ('1', :acute),
  ('2', :grave),
  ('3', :hook),
  ('4', :tilde),
  ('5', :dot),
]

pub const digit_shapes: List<(Char, Char)> = [
  ('6', 'â'),
  ('6', 'ê'),
  ('6', 'ô'),
  ('7', 'ơ'),
  ('7', 'ư'),
  ('8', 'ă'),
  ('9', 'đ'),
]

// The only key for ê is the shortcut f, and no key takes a mark off, so "mf" alone types mê.
pub fn f_shortcut_scheme() -> Scheme {
  Scheme.new(digit_tones, digit_shapes.filter(pair => pair.1 != 'ê'), shortcuts: [('f', 'ê')])
}
