// The letters of Vietnamese, and the tone marks that its vowels carry.

// The tones are named for their marks. In Vietnamese they are ngang, sắc, huyền, hỏi, ngã and nặng.
pub type Tone = level | acute | grave | hook | tilde | dot

// A letter in either case, without a tone mark. It may have a shape, as â, ư and đ do. The letters
// f, j, w and z are included, since a user's tables may allow them.
pub type Letter = Char where is_vowel(it) or is_consonant(it)

pub fn is_vowel(c: Char) -> Bool {
  c is 'a' | 'ă' | 'â' | 'e' | 'ê' | 'i' | 'o' | 'ô' | 'ơ' | 'u' | 'ư' | 'y'
    or c is 'A' | 'Ă' | 'Â' | 'E' | 'Ê' | 'I' | 'O' | 'Ô' | 'Ơ' | 'U' | 'Ư' | 'Y'
}

pub fn is_consonant(c: Char) -> Bool { c is 'a'..='z' | 'A'..='Z' | 'đ' | 'Đ' and not is_vowel(c) }

pub fn is_ascii_letter_or_digit(c: Char) -> Bool { c is 'a'..='z' | 'A'..='Z' | '0'..='9' }

// Returns the one character that shows a vowel with a tone.
pub fn with_tone(vowel: Letter, tone: Tone) -> Char {
  require is_vowel(vowel)
  claim without_tone(result) == vowel and tone_of(result) == tone

  forms = toned_forms(vowel)
  match tone {
    :level => vowel
    :acute => forms[0]
    :grave => forms[1]
    :hook => forms[2]
    :tilde => forms[3]
    :dot => forms[4]
  }
}

// Only the toned vowels of Vietnamese have a tone, so no other letter can lose its accent.
pub proof fn only_toned_vowels_come_apart(c: Char) {
  claim if Letter.of(without_tone(c)) is some(vowel) and is_vowel(vowel) {
    with_tone(vowel, tone_of(c)) == c
  } else {
    without_tone(c) == c and tone_of(c) == :level
  }
}

table toned_forms(vowel: Char) -> [Char; 5] {
  'a'  => ['á', 'à', 'ả', 'ã', 'ạ']
  'ă'  => ['ắ', 'ằ', 'ẳ', 'ẵ', 'ặ']
  'â'  => ['ấ', 'ầ', 'ẩ', 'ẫ', 'ậ']
  'e'  => ['é', 'è', 'ẻ', 'ẽ', 'ẹ']
  'ê'  => ['ế', 'ề', 'ể', 'ễ', 'ệ']
  'i'  => ['í', 'ì', 'ỉ', 'ĩ', 'ị']
  'o'  => ['ó', 'ò', 'ỏ', 'õ', 'ọ']
  'ô'  => ['ố', 'ồ', 'ổ', 'ỗ', 'ộ']
  'ơ'  => ['ớ', 'ờ', 'ở', 'ỡ', 'ợ']
  'u'  => ['ú', 'ù', 'ủ', 'ũ', 'ụ']
  'ư'  => ['ứ', 'ừ', 'ử', 'ữ', 'ự']
  'y'  => ['ý', 'ỳ', 'ỷ', 'ỹ', 'ỵ']
  'A'  => ['Á', 'À', 'Ả', 'Ã', 'Ạ']
  'Ă'  => ['Ắ', 'Ằ', 'Ẳ', 'Ẵ', 'Ặ']
  'Â'  => ['Ấ', 'Ầ', 'Ẩ', 'Ẫ', 'Ậ']
  'E'  => ['É', 'È', 'Ẻ', 'Ẽ', 'Ẹ']
  'Ê'  => ['Ế', 'Ề', 'Ể', 'Ễ', 'Ệ']
  'I'  => ['Í', 'Ì', 'Ỉ', 'Ĩ', 'Ị']
  'O'  => ['Ó', 'Ò', 'Ỏ', 'Õ', 'Ọ']
  'Ô'  => ['Ố', 'Ồ', 'Ổ', 'Ỗ', 'Ộ']
  'Ơ'  => ['Ớ', 'Ờ', 'Ở', 'Ỡ', 'Ợ']
  'U'  => ['Ú', 'Ù', 'Ủ', 'Ũ', 'Ụ']
  'Ư'  => ['Ứ', 'Ừ', 'Ử', 'Ữ', 'Ự']
  'Y'  => ['Ý', 'Ỳ', 'Ỷ', 'Ỹ', 'Ỵ']
  else => panic("only vowels carry tones")
}

pub table without_tone(c: Char) -> Char {
  'á' or 'à' or 'ả' or 'ã' or 'ạ' => 'a'
  'ắ' or 'ằ' or 'ẳ' or 'ẵ' or 'ặ' => 'ă'
  'ấ' or 'ầ' or 'ẩ' or 'ẫ' or 'ậ' => 'â'
  'é' or 'è' or 'ẻ' or 'ẽ' or 'ẹ' => 'e'
  'ế' or 'ề' or 'ể' or 'ễ' or 'ệ' => 'ê'
  'í' or 'ì' or 'ỉ' or 'ĩ' or 'ị' => 'i'
  'ó' or 'ò' or 'ỏ' or 'õ' or 'ọ' => 'o'
  'ố' or 'ồ' or 'ổ' or 'ỗ' or 'ộ' => 'ô'
  'ớ' or 'ờ' or 'ở' or 'ỡ' or 'ợ' => 'ơ'
  'ú' or 'ù' or 'ủ' or 'ũ' or 'ụ' => 'u'
  'ứ' or 'ừ' or 'ử' or 'ữ' or 'ự' => 'ư'
  'ý' or 'ỳ' or 'ỷ' or 'ỹ' or 'ỵ' => 'y'
  'Á' or 'À' or 'Ả' or 'Ã' or 'Ạ' => 'A'
  'Ắ' or 'Ằ' or 'Ẳ' or 'Ẵ' or 'Ặ' => 'Ă'
  'Ấ' or 'Ầ' or 'Ẩ' or 'Ẫ' or 'Ậ' => 'Â'
  'É' or 'È' or 'Ẻ' or 'Ẽ' or 'Ẹ' => 'E'
  'Ế' or 'Ề' or 'Ể' or 'Ễ' or 'Ệ' => 'Ê'
  'Í' or 'Ì' or 'Ỉ' or 'Ĩ' or 'Ị' => 'I'
  'Ó' or 'Ò' or 'Ỏ' or 'Õ' or 'Ọ' => 'O'
  'Ố' or 'Ồ' or 'Ổ' or 'Ỗ' or 'Ộ' => 'Ô'
  'Ớ' or 'Ờ' or 'Ở' or 'Ỡ' or 'Ợ' => 'Ơ'
  'Ú' or 'Ù' or 'Ủ' or 'Ũ' or 'Ụ' => 'U'
  'Ứ' or 'Ừ' or 'Ử' or 'Ữ' or 'Ự' => 'Ư'
  'Ý' or 'Ỳ' or 'Ỷ' or 'Ỹ' or 'Ỵ' => 'Y'
  else                            => c
}

pub table tone_of(c: Char) -> Tone {
  'á' or 'ắ' or 'ấ' or 'é' or 'ế' or 'í' or 'ó' or 'ố' => :acute
  'ớ' or 'ú' or 'ứ' or 'ý' or 'Á' or 'Ắ' or 'Ấ' or 'É' => :acute
  'Ế' or 'Í' or 'Ó' or 'Ố' or 'Ớ' or 'Ú' or 'Ứ' or 'Ý' => :acute
  'à' or 'ằ' or 'ầ' or 'è' or 'ề' or 'ì' or 'ò' or 'ồ' => :grave
  'ờ' or 'ù' or 'ừ' or 'ỳ' or 'À' or 'Ằ' or 'Ầ' or 'È' => :grave
  'Ề' or 'Ì' or 'Ò' or 'Ồ' or 'Ờ' or 'Ù' or 'Ừ' or 'Ỳ' => :grave
  'ả' or 'ẳ' or 'ẩ' or 'ẻ' or 'ể' or 'ỉ' or 'ỏ' or 'ổ' => :hook
  'ở' or 'ủ' or 'ử' or 'ỷ' or 'Ả' or 'Ẳ' or 'Ẩ' or 'Ẻ' => :hook
  'Ể' or 'Ỉ' or 'Ỏ' or 'Ổ' or 'Ở' or 'Ủ' or 'Ử' or 'Ỷ' => :hook
  'ã' or 'ẵ' or 'ẫ' or 'ẽ' or 'ễ' or 'ĩ' or 'õ' or 'ỗ' => :tilde
  'ỡ' or 'ũ' or 'ữ' or 'ỹ' or 'Ã' or 'Ẵ' or 'Ẫ' or 'Ẽ' => :tilde
  'Ễ' or 'Ĩ' or 'Õ' or 'Ỗ' or 'Ỡ' or 'Ũ' or 'Ữ' or 'Ỹ' => :tilde
  'ạ' or 'ặ' or 'ậ' or 'ẹ' or 'ệ' or 'ị' or 'ọ' or 'ộ' => :dot
  'ợ' or 'ụ' or 'ự' or 'ỵ' or 'Ạ' or 'Ặ' or 'Ậ' or 'Ẹ' => :dot
  'Ệ' or 'Ị' or 'Ọ' or 'Ộ' or 'Ợ' or 'Ụ' or 'Ự' or 'Ỵ' => :dot
  else => :level
}

// Returns the ASCII letter that a shaped letter is made from, and any other letter as it is.
pub table without_shape(letter: Letter) -> Letter {
  'ă' or 'â' => 'a'
  'Ă' or 'Â' => 'A'
  'đ'        => 'd'
  'Đ'        => 'D'
  'ê'        => 'e'
  'Ê'        => 'E'
  'ô' or 'ơ' => 'o'
  'Ô' or 'Ơ' => 'O'
  'ư'        => 'u'
  'Ư'        => 'U'
  else       => letter
}

pub fn unshaped(word: [Letter]) -> List<Letter> { word.map(letter => without_shape(letter)) }

pub fn has_shape(letter: Letter) -> Bool { without_shape(letter) != letter }

pub table lower(letter: Letter) -> Letter {
  'Ă'  => 'ă'
  'Â'  => 'â'
  'Đ'  => 'đ'
  'Ê'  => 'ê'
  'Ô'  => 'ô'
  'Ơ'  => 'ơ'
  'Ư'  => 'ư'
  else => letter.lower_ascii()
}

pub table upper(letter: Letter) -> Letter {
  'ă'  => 'Ă'
  'â'  => 'Â'
  'đ'  => 'Đ'
  'ê'  => 'Ê'
  'ô'  => 'Ô'
  'ơ'  => 'Ơ'
  'ư'  => 'Ư'
  else => letter.upper_ascii()
}

pub fn is_upper(letter: Letter) -> Bool { lower(letter) != letter }

// Returns a letter in the same case as the model.
pub fn in_case_of(model: Letter, letter: Letter) -> Letter {
  if is_upper(model) { upper(letter) } else { lower(letter) }
}
