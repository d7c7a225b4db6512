import test_tabs { css, open_tab }

test "the page opens on a solid cheese" with test_tabs {
  tab = open_tab("/")
  box = tab.bounding_box(css("#stage"))
  color = tab.color_at(css("#stage"), box.width / 2.0, box.height / 2.0)
  expect color.a == 255 and color.r > color.g > color.b
}
