import viettone { Parts, standard_tables, telex, vni }
import ./helpers { check_types, telex_keyboard, traditional }

test "a final k may have no tone mark, but follows only đă and lă" {
  keys = "DDawk Noong, DDawks Lawks, lawk DDawkf Tawk bawc"
  text = "Đăk Nông, Đắk Lắk, lăk DDawkf Tawk bawc"
  check_types(keys, text, telex_keyboard)
  expect traditional(vni).compose("D9a8k La8k") == "Đăk Lăk"
}

test "Đăk and Lăk are syllables, with the usual keys" {
  scheme = each(telex, telex.with_escape('\\'))
  expect traditional(scheme).keystrokes("Đăk Nông, Đăk Lăk") == "Ddawk Noong, Ddawk Lawk"
  expect standard_tables.split("Đăk")
    == Parts { onset: "Đ", vowels: "ă", ending: "k", tone: :level }
}

// Names break the spelling rules more than other words do. These are the 63 provinces and cities as
// they were until 2025, and then other common spellings of them.
const provinces = """
  An Giang, Bà Rịa - Vũng Tàu, Bạc Liêu, Bắc Giang, Bắc Kạn, Bắc Ninh, Bến Tre, Bình Dương,
  Bình Định, Bình Phước, Bình Thuận, Cà Mau, Cao Bằng, Cần Thơ, Đà Nẵng, Đắk Lắk, Đắk Nông,
  Điện Biên, Đồng Nai, Đồng Tháp, Gia Lai, Hà Giang, Hà Nam, Hà Nội, Hà Tĩnh, Hải Dương, Hải Phòng,
  Hậu Giang, Hòa Bình, Hồ Chí Minh, Hưng Yên, Khánh Hòa, Kiên Giang, Kon Tum, Lai Châu, Lạng Sơn,
  Lào Cai, Lâm Đồng, Long An, Nam Định, Nghệ An, Ninh Bình, Ninh Thuận, Phú Thọ, Phú Yên,
  Quảng Bình, Quảng Nam, Quảng Ngãi, Quảng Ninh, Quảng Trị, Sóc Trăng, Sơn La, Tây Ninh, Thái Bình,
  Thái Nguyên, Thanh Hóa, Thừa Thiên Huế, Tiền Giang, Trà Vinh, Tuyên Quang, Vĩnh Long, Vĩnh Phúc,
  Yên Bái,
  Bắc Cạn, Đắc Lắc, Đắc Nông, Đăk Lăk, Đăk Lắk, Đăk Nông
  """

test "an ASCII keyboard can type each province's name, with no escape key" {
  typist = traditional(each(telex, vni))
  for name in provinces.split(',') {
    keys = typist.keystrokes(name)
    expect keys.is_ascii() and typist.compose(keys) == name
  }
}
