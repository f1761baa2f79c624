import test_tabs { becomes_true, css, wait }

import ../helpers { new_game, text_of }

with test_tabs

test "each tag gives its plant's yield, and only the familiar plants start with trails" {
  tab = new_game()
  expect text_of(tab, "#fig small, #cassava small") == "1.7 a day, worth 8 | 4.8 a day, worth 12"
  expect text_of(tab, ".wholesome b") == "Hibiscus | Cassava"
  expect text_of(tab, ".untried b") == "Cecropia | Guava | Lemon | Fig"
}

// In forest 1, the lemon and the cecropia are bitter.
test "a bitter plant and a wholesome one look alike, until the garden has digested them" {
  tab = new_game()
  tab.click("Open trail to Lemon")
  tab.click("Open trail to Guava")
  expect text_of(tab, "#cutter .figure") == "38 waiting"
  tab.click("8×")
  wait(4s)
  expect text_of(tab, "#guava span, #lemon span") == "On trial | On trial"
  expect becomes_true(5s, () => text_of(tab, "#lemon span") == "Harmful: −12")
  expect tab.is_visible("Blight! It comes from lemon leaves that went in 6 days ago.")
  expect becomes_true(5s, () => text_of(tab, "#lemon span") == "Rejected: −48")
  expect text_of(tab, "#guava span") == "Wholesome"
  expect tab.count(css("#lemon button")) == 0
}

test "the tags make way while the picture is zoomed in" {
  tab = new_game()
  tab.click("Zoom in")
  wait(1s)
  expect not tab.is_visible("Open trail to Fig")
  tab.click("Zoom out")
  wait(1s)
  expect tab.is_visible("Open trail to Fig")
}
