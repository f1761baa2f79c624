import test_tabs { BrowserTab, becomes_true, css, wait }

import ../helpers {
  bring_up_colony, continue_game, new_game, open_with, save_at, tag_text, text_of,
}
import ../rules/games {
  at, both_bitter_sampled, both_wholesome_sampled, cecropia_strikes, guava_proves_wholesome,
  lemon_opened, lemon_strikes,
}

with test_tabs

test "each tag gives its plant's yield, and only the familiar plants start with trails" {
  tab = new_game()
  expect text_of(tab, "#fig small, #cassava small") == "1.7 a day, worth 8 | 4.8 a day, worth 12"
  expect text_of(tab, ".wholesome b") == "Hibiscus | Cassava"
  expect text_of(tab, ".untried b") == "Cecropia | Guava | Lemon | Fig"
}

// In forest 1, the lemon and the cecropia are bitter.
test "a bitter plant and a wholesome one look alike, until the garden has digested them" {
  tab = new_game()
  tab.click("Open trail to Lemon")
  tab.click("Open trail to Guava")
  expect text_of(tab, "#cutter .figure") == "38 waiting"
  tab.click("8×")
  wait(4s)
  expect text_of(tab, "#guava span, #lemon span") == "On trial | On trial"
  expect becomes_true(5s, () => text_of(tab, "#lemon span") == "Harmful: −12")
  expect tab.is_visible("Blight! It comes from lemon leaves that went in 6 days ago.")
  expect becomes_true(5s, () => text_of(tab, "#lemon span") == "Rejected: −48")
  expect text_of(tab, "#guava span") == "Wholesome"
  expect tab.count(css("#lemon button")) == 0
}

test "the tags make way while the picture is zoomed in" {
  tab = new_game()
  tab.click("Zoom in")
  wait(1s)
  expect not tab.is_visible("Open trail to Fig")
  tab.click("Zoom out")
  wait(1s)
  expect tab.is_visible("Open trail to Fig")
}

test "they come back when a pinch ends where it began, whatever its steps" {
  set_time_limit(120s)
  tab = new_game()
  picture = css(".picture")
  for step in [3.0, 7.0, 13.0, 17.0] {
    tab.finger_down(picture, 300.0, 60.0, finger: 1)
    tab.finger_down(picture, 400.0, 60.0, finger: 2)
    for i in 1..=12 {
      tab.finger_move(picture, 400.0 + F64(i) * step, 60.0, finger: 2)
    }

    expect not tab.is_visible("Open trail to Fig")
    for i in reverse 0..12 {
      tab.finger_move(picture, 400.0 + F64(i) * step, 60.0, finger: 2)
    }

    tab.finger_up(finger: 2)
    tab.finger_up(finger: 1)
    wait(1s)
    expect tab.is_visible("Open trail to Fig")
  }
}

test "a sample is counted in, holds up the others until its verdict, and is in the news" {
  set_time_limit(120s)
  tab = new_game()
  tab.click("Sample Fig")
  expect text_of(tab, "#fungus, #fig span, #cutter .figure")
    == "120 | Sample: 0 of 3 in | 17 waiting"
  expect tab.count(css(".sample")) == 3 and tab.count(css(".sample:disabled")) == 3
  tab.reload()
  tab.set_frame_rate(4)
  bring_up_colony(tab, "Continue from day 0")
  tab.click("8×")
  for shown in ["Sample: 2 of 3 in", "Sample: 3 of 3 in", "Wholesome"] {
    expect becomes_true(6s, () => text_of(tab, "#fig span") == shown)
  }

  expect tab.is_visible("The fig has proved wholesome.") and tab.count(css(".sample:enabled")) == 3
  expect text_of(tab, "#day, #fig button") == "16 of 140 | Open trail"
  tab.click("Open trail to Fig")
  expect tag_text(tab, "fig") == "Wholesome"
}

test "a trail can be opened before the verdict, which frees the other Sample buttons" {
  tab = new_game()
  tab.click("Sample Lemon")
  tab.click("Open trail to Lemon")
  expect tag_text(tab, "lemon") == "On trial"
  expect tab.count(css(".sample:enabled")) == 3
}

test "a double click near any edge of Sample takes the sample, and opens no trail" {
  set_time_limit(120s)
  (width, height) = each((1366, 768), (700, 740), (360, 740))
  tab = new_game()
  tab.resize(width, height)
  for (across, down) in [(0.04, 0.5), (0.96, 0.5), (0.5, 0.06), (0.5, 0.94)] {
    button = tab.bounding_box("Sample Fig")
    tab.point_at("Sample Fig", across * button.width, down * button.height)
    for _ in 0..2 {
      tab.pointer_down()
      tab.pointer_up()
      wait(100ms)
    }

    expect tag_text(tab, "fig") == "Sample: 0 of 3 in | Open trail"
    expect not tab.bounding_box("Open trail to Fig").overlaps(button)
    tab.click("Title screen")
    tab.click("Start a new colony")
    bring_up_colony(tab, "Abandon it")
  }
}

test "nor does a double tap that strays onto Open trail, or a second press of Enter" {
  tab = new_game()
  tab.resize(360, 740)
  wait(500ms)
  if each(true, false) {
    tab.finger_down("Sample Fig", tab.bounding_box("Sample Fig").width - 3.0, 12.0)
    tab.finger_up()
    wait(100ms)
    tab.finger_down("Open trail to Fig", 3.0, 12.0)
    tab.finger_up()
  } else {
    tab.press_in("Sample Fig", "enter")
    wait(100ms)
    tab.press("enter")
  }

  wait(500ms)
  expect tag_text(tab, "fig") == "Sample: 0 of 3 in | Open trail"
}

fn expect_no_overlap(tab: BrowserTab) {
  expect not tab.overflows_horizontally(css("html"))
  tags = Plant.all.map(plant => tab.bounding_box(css("#{plant.name}")))
  zoom_buttons = ["Zoom in", "Zoom out", "Show all"].map(label => tab.bounding_box(label))
  for i, tag in tags {
    expect not (tags[..i] + zoom_buttons).any(other => other.overlaps(tag))
    expect not tab.overflows_horizontally(css("#{Plant.all[i].name}"))
  }
}

// The widths are on either side of each change in the layout.
test "whatever the tags say, they cover neither each other nor the zoom buttons" {
  set_time_limit(120s)
  fig_opened_later = lemon_opened + [at(60 * 24, :open_trail(:fig))]
  (save, shown) = each(
    (
      save_at(lemon_strikes, turns: both_bitter_sampled),
      "Sample: 0 of 3 in + | Sample + | Harmful: −24 | Give up | Sample +",
    ),
    (
      save_at(cecropia_strikes, turns: both_bitter_sampled),
      "Harmful: −15 | Give up | Must be wholesome + | Harmful: −36 | Give up | Must be wholesome +",
    ),
    (
      save_at(40 * 24, turns: both_bitter_sampled),
      "Rejected: −45 | Must be wholesome + | Harmful: −36 | Give up | Must be wholesome +",
    ),
    (
      save_at(guava_proves_wholesome, turns: both_wholesome_sampled),
      "Must be bitter | Wholesome + | Must be bitter | Wholesome +",
    ),
    (
      save_at(lemon_strikes, turns: lemon_opened),
      "Sample + | Sample + | Harmful: −24 | Give up | Sample +",
    ),
    (save_at(60 * 24, turns: fig_opened_later), "Sample + | Sample + | Rejected: −288 | On trial"),
  )
  tab = continue_game(save)
  expect text_of(tab, ".strange span, .strange button") == shown.replace("+", "| Open trail")
  for width in [360, 535, 536, 695, 696, 800, 859, 860, 1067, 1068, 1366, 2560] {
    tab.resize(width, max(768, width / 2))
    wait(250ms)
    expect_no_overlap(tab)
  }
}

test "a save from before there were samples continues as it did, and can take one" {
  tab = open_with(
    `{"season":{"version":1,"seed":1,"turns":[{"hour":0,"move":{"open_trail":"lemon"}}],"hour":1440},"best_flight":0}`
  )
  bring_up_colony(tab, "Continue from day 60")
  expect text_of(tab, "#fungus, #lemon span") == "149 | Rejected: −288"
  plant = each(Plant.cecropia, Plant.guava, Plant.fig)
  tab.click("Sample {plant.title}")
  expect text_of(tab, "#{plant.name} span") == "Sample: 0 of 3 in"
}

test "the help explains samples" {
  tab = new_game()
  tab.click("How to play")
  expect tab.has_text(css(".help"), "A sample is free, and fetches just 3 leaves")
}
