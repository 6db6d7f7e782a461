import test_tabs { css, open_tab, wait }

test "the map is painted afresh when the window changes size" with test_tabs {
  tab = open_tab("/")
  tab.resize(each(500, 1100), 900)
  wait(100ms)
  scale = tab.bounding_box(css("#land")).width / 1000.0
  water = tab.color_at(css("#land"), 500.0 * scale, 168.0 * scale)
  expect (water.r, water.g, water.b) == (0xa0, 0xd8, 0xe4)
}
