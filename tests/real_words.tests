// The model in every_syllable.tests could be edited to match a mistake in the tables. These words
// come from the language itself. They cover each onset, and each rhyme that has a familiar word.

import viettone { standard_tables, telex, vni }
import ./helpers { traditional }

const by_rhyme = """
  nhà mẹ về đi kỹ cho cô chợ ngủ chữ hòa khỏe thuế thuở thủy mía của mưa khuya
  hai ngày thấy nói tôi mới núi gửi tuổi cuối người ngoài xoáy khuấy
  cao sau đầu mèo nếu chịu cứu nhiều rượu ngoáo ngoẻo nguều khuỷu
  làm năm tâm xem đêm tìm xóm hôm cơm chùm hừm điểm nhuộm gươm ngoạm khoằm ngoém
  bạn khăn gần đen trên nhìn con bốn lớn bún tiền muốn vườn toàn xoăn hoen xuân tuyn chuyện
  sáng trăng tầng xẻng trong không cùng nhưng tiếng xuống đường khoảng hoẵng xoong khuâng
  xanh bệnh mình doanh tuềnh huỳnh
  tháp gặp tập đẹp bếp kịp họp hộp lớp hợp giúp tiếp mướp ngoáp tuýp
  hát mắt đất nét hết thịt ngọt một bớt phút mứt biết ruột vượt thoát ngoặt khoét luật buýt tuyết
  khác mặc bậc séc híc học gốc lúc sức việc thuốc nước khoác hoặc soóc
  sách ếch thích hoạch nguệch huých
  yêu yếm yên yểng yết quỳnh quýt quỵu quyền quyết Đắk Lắk Kạn
  """

const by_onset = """
  ăn bà cá căn cân con cô cơ cũ cứ chim dài đỏ gà gặp gần gì gỗ gợi gọi gũi gừng ghe ghế ghi
  già giặt giận giẻ giếng gió giỗ giờ giục giữ hè kem kể kim ký Kô Kôn Kông khó lá mây nắng
  ngã ngắn ngân ngon ngô ngờ ngu ngựa nghe nghề nghĩ nhỏ pin phở
  quà quăng quân quen quê quí quốc quở quý rồi sông tay thơ trời vui xa
  """

test "a real word is valid, and can be typed" {
  keyboard = traditional(each(telex, vni))
  for word in "{by_rhyme} {by_onset}".words() {
    expect standard_tables.split(word) is not none

    keys = keyboard.keystrokes(word)
    expect keys.is_ascii() and keyboard.compose(keys) == word
  }
}
