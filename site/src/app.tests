import test_tabs { css, open_tab }

test "each bird has a canvas, under a sunset" with test_tabs {
  tab = open_tab("/")
  expect tab.count(css(".patch")) == 2
  low_sky = tab.color_at(css(".sky .backdrop"), 640.0, 175.0)
  expect low_sky.r > 2 * low_sky.b
}
