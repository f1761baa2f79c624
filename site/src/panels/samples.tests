// The Sample button on a plant's tag.
import test_tabs { becomes_true, css, wait }

import ../helpers { bring_up_colony, new_game, tag_text, text_of }

with test_tabs

test "a sample is counted in, holds up the others until its verdict, and is in the news" {
  set_time_limit(120s)
  tab = new_game()
  tab.click("Sample Fig")
  expect text_of(tab, "#fungus, #fig span, #cutter .figure")
    == "120 | Sample: 0 of 3 in | 17 waiting"
  expect tab.count(css(".sample")) == 3 and tab.count(css(".sample:disabled")) == 3
  tab.reload()
  tab.set_frame_rate(4)
  bring_up_colony(tab, "Continue from day 0")
  tab.click("8×")
  for shown in ["Sample: 2 of 3 in", "Sample: 3 of 3 in", "Wholesome"] {
    expect becomes_true(6s, () => text_of(tab, "#fig span") == shown)
  }

  expect tab.is_visible("The fig has proved wholesome.") and tab.count(css(".sample:enabled")) == 3
  expect text_of(tab, "#day, #fig button") == "16 of 140 | Open trail"
  tab.click("Open trail to Fig")
  expect tag_text(tab, "fig") == "Wholesome"
}

test "a trail can be opened before the verdict, which frees the other Sample buttons" {
  tab = new_game()
  tab.click("Sample Lemon")
  tab.click("Open trail to Lemon")
  expect tag_text(tab, "lemon") == "On trial"
  expect tab.count(css(".sample:enabled")) == 3
}

test "a double click near any edge of Sample takes the sample, and opens no trail" {
  set_time_limit(120s)
  (width, height) = each((1366, 768), (700, 740), (360, 740))
  tab = new_game()
  tab.resize(width, height)
  for (across, down) in [(0.04, 0.5), (0.96, 0.5), (0.5, 0.06), (0.5, 0.94)] {
    button = tab.bounding_box("Sample Fig")
    tab.point_at("Sample Fig", across * button.width, down * button.height)
    for _ in 0..2 {
      tab.pointer_down()
      tab.pointer_up()
      wait(100ms)
    }

    expect tag_text(tab, "fig") == "Sample: 0 of 3 in | Open trail"
    expect not tab.bounding_box("Open trail to Fig").overlaps(button)
    tab.click("Title screen")
    tab.click("Start a new colony")
    bring_up_colony(tab, "Abandon it")
  }
}

test "nor does a double tap that strays onto Open trail, or a second press of Enter" {
  tab = new_game()
  tab.resize(360, 740)
  wait(500ms)
  if each(true, false) {
    tab.finger_down("Sample Fig", tab.bounding_box("Sample Fig").width - 3.0, 12.0)
    tab.finger_up()
    wait(100ms)
    tab.finger_down("Open trail to Fig", 3.0, 12.0)
    tab.finger_up()
  } else {
    tab.press_in("Sample Fig", "enter")
    wait(100ms)
    tab.press("enter")
  }

  wait(500ms)
  expect tag_text(tab, "fig") == "Sample: 0 of 3 in | Open trail"
}
