import test_tabs { css, open_tab }

test "each bird has a canvas, under a sunset" with test_tabs {
  tab = open_tab("/")
  expect tab.count(css(".patch")) == 2
  low_sky = tab.color_at(css(".sky .backdrop"), 640.0, 175.0)
  expect low_sky.r > 2 * low_sky.b
}

test "a bird in feathers has a solid body" with test_tabs {
  tab = open_tab("/")
  patch = css("li:nth-child(2) .patch")
  belly = List.filled_by(63, step => tab.color_at(patch, F64(step) * 10.0, 205.0))
  expect belly.count(color => color.a == 255) >= 7
}
