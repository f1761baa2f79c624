import test_tabs { css, open_tab }

test "the nest's chambers are dug out of the soil" with test_tabs {
  tab = open_tab("/")
  expect tab.color_at(css(".backdrop"), 1140.0, 610.0).r < 45
  expect tab.color_at(css(".backdrop"), 1140.0, 540.0).r > 60
}
