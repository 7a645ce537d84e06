fn is_standard(word: Str) -> Bool { standard_tables.recognize(word.char_list()) is not none }

test "common and rare syllables are valid" {
  words = """
    Trăm năm trong cõi người ta chữ tài chữ mệnh khéo là ghét nhau
    nghiêng khuya khuỷu thuở huơ rượu hươu xoóng ngoẻo ngoáo nguều khuấy bâng khuâng tuềnh huých
    gì gìn giếng giết giễu giữa quốc quyết quýt quỳnh quỵu quí yếm yêu ỷ kỹ uỳnh ừm Đắk Lắk Kạn
    """

  expect words.words().filter(word => not is_standard(word)).is_empty()
}

test "misspellings and foreign words aren't valid" {
  words = "cé kó ngé nghà ghà gé qá quú giì tiê tyên tă hoc hòc ăi ưo fa za bank king street"
  expect words.words().filter(word => is_standard(word)).is_empty()
}
