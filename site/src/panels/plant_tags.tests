// What the tags say, and where they lie. Their buttons are in samples.tests and giving_up.tests.
import test_tabs { BrowserTab, becomes_true, css, wait }

import ../helpers { continue_game, game_at, new_game, save_at, tag_text, text_of }
import ../rules/games {
  at, both_bitter_sampled, both_wholesome_sampled, cecropia_strikes, guava_proves_wholesome,
  late_lemon_strikes, lemon_must_be_bitter, lemon_opened, lemon_sampled, lemon_sampled_late,
  lemon_strikes, orders,
}

with test_tabs

test "each tag gives its plant's yield, and only the familiar plants start with trails" {
  tab = new_game()
  expect text_of(tab, "#fig small, #cassava small") == "1.7 a day, worth 8 | 4.8 a day, worth 12"
  expect text_of(tab, ".wholesome b") == "Hibiscus | Cassava"
  expect text_of(tab, ".untried b") == "Cecropia | Guava | Lemon | Fig"
}

// In forest 1, the lemon and the cecropia are bitter.
test "a bitter plant and a wholesome one look alike, until the garden has digested them" {
  tab = new_game()
  tab.click("Open trail to Lemon")
  tab.click("Open trail to Guava")
  expect text_of(tab, "#cutter .figure") == "38 waiting"
  tab.click("8×")
  wait(4s)
  expect text_of(tab, "#guava span, #lemon span") == "On trial | On trial"
  expect becomes_true(5s, () => text_of(tab, "#lemon span") == "Harmful: −12")
  expect tab.is_visible("Blight! It comes from lemon leaves that went in 6 days ago.")
  expect becomes_true(5s, () => text_of(tab, "#lemon span") == "Rejected: −48")
  expect text_of(tab, "#guava span") == "Wholesome"
  expect tab.count(css("#lemon button")) == 0
}

test "a plant that must be bitter has no button, unless an earlier save opened it and it did harm" {
  set_time_limit(120s)

  // The founders would die before a leaf of the lemon went in.
  turns = both_wholesome_sampled
    + [at(guava_proves_wholesome, :open_trail(:lemon))]
    + orders(6, :carrier, hour: guava_proves_wholesome)
    + orders(6, :gardener, hour: guava_proves_wholesome)
  (hour, lemon) = each((guava_proves_wholesome, "On trial"), (68 * 24, "Harmful: −24 | Give up"))
  tab = game_at(hour, turns: turns)
  expect tag_text(tab, "cecropia") == "Must be bitter" and tag_text(tab, "lemon") == lemon
}

test "a sampled plant that must be bitter has no button, until its sample does harm" {
  set_time_limit(120s)
  (hour, lemon, cecropia) = each(
    (lemon_must_be_bitter - 1, "Sample: 0 of 3 in | Open trail", "Sample | Open trail"),
    (lemon_must_be_bitter, "Must be bitter", "Must be bitter"),
    (late_lemon_strikes - 1, "Must be bitter", "Must be bitter"),
    (late_lemon_strikes, "Harmful: −12 | Give up", "Must be bitter"),
    (60 * 24, "Harmful: −36 | Give up", "Must be bitter"),
  )
  tab = game_at(hour, turns: lemon_sampled_late)
  expect tag_text(tab, "lemon") == lemon and tag_text(tab, "cecropia") == cecropia
  if hour == late_lemon_strikes { expect text_of(tab, "#fungus") == "357" }
  if hour == 60 * 24 { expect text_of(tab, "#fungus") == "423" }
}

test "a sampled plant that must be wholesome goes on counting its leaves, until its own verdict" {
  set_time_limit(120s)
  turns = lemon_sampled + [at(0, :open_trail(:cecropia)), at(lemon_strikes, :sample(:fig))]
  (both_have_struck, verdict) = (441, 801)
  tab = game_at(both_have_struck, turns: turns)
  expect tag_text(tab, "cecropia") == "Harmful: −15 | Give up" and text_of(tab, "#fungus") == "193"
  expect tag_text(tab, "guava") == "Must be wholesome | Open trail"
  expect tag_text(tab, "fig") == "Sample: 0 of 3 in | Open trail"
  for (hour, shown) in [(verdict - 1, "Sample: 3 of 3 in"), (verdict, "Wholesome")] {
    expect tag_text(game_at(hour, turns: turns, browser: shown), "fig") == "{shown} | Open trail"
  }
}

test "the tags make way while the picture is zoomed in" {
  tab = new_game()
  tab.click("Zoom in")
  wait(1s)
  expect not tab.is_visible("Open trail to Fig")
  tab.click("Zoom out")
  wait(1s)
  expect tab.is_visible("Open trail to Fig")
}

test "they come back when a pinch ends where it began, whatever its steps" {
  set_time_limit(120s)
  tab = new_game()
  picture = css(".picture")
  for step in [3.0, 7.0, 13.0, 17.0] {
    tab.finger_down(picture, 300.0, 60.0, finger: 1)
    tab.finger_down(picture, 400.0, 60.0, finger: 2)
    for i in 1..=12 {
      tab.finger_move(picture, 400.0 + F64(i) * step, 60.0, finger: 2)
    }

    expect not tab.is_visible("Open trail to Fig")
    for i in reverse 0..12 {
      tab.finger_move(picture, 400.0 + F64(i) * step, 60.0, finger: 2)
    }

    tab.finger_up(finger: 2)
    tab.finger_up(finger: 1)
    wait(1s)
    expect tab.is_visible("Open trail to Fig")
  }
}

fn expect_no_overlap(tab: BrowserTab) {
  expect not tab.overflows_horizontally(css("html"))
  tags = Plant.all.map(plant => tab.bounding_box(css("#{plant.name}")))
  zoom_buttons = ["Zoom in", "Zoom out", "Show all"].map(label => tab.bounding_box(label))
  for i, tag in tags {
    expect not (tags[..i] + zoom_buttons).any(other => other.overlaps(tag))
    expect not tab.overflows_horizontally(css("#{Plant.all[i].name}"))
  }
}

// The widths are on either side of each change in the layout.
test "whatever the tags say, they cover neither each other nor the zoom buttons" {
  set_time_limit(120s)
  fig_opened_later = lemon_opened + [at(60 * 24, :open_trail(:fig))]
  (save, shown) = each(
    (
      save_at(lemon_strikes, turns: both_bitter_sampled),
      "Sample: 0 of 3 in + | Sample + | Harmful: −24 | Give up | Sample +",
    ),
    (
      save_at(cecropia_strikes, turns: both_bitter_sampled),
      "Harmful: −15 | Give up | Must be wholesome + | Harmful: −36 | Give up | Must be wholesome +",
    ),
    (
      save_at(40 * 24, turns: both_bitter_sampled),
      "Rejected: −45 | Must be wholesome + | Harmful: −36 | Give up | Must be wholesome +",
    ),
    (
      save_at(guava_proves_wholesome, turns: both_wholesome_sampled),
      "Must be bitter | Wholesome + | Must be bitter | Wholesome +",
    ),
    (
      save_at(lemon_strikes, turns: lemon_opened),
      "Sample + | Sample + | Harmful: −24 | Give up | Sample +",
    ),
    (save_at(60 * 24, turns: fig_opened_later), "Sample + | Sample + | Rejected: −288 | On trial"),
  )
  tab = continue_game(save)
  expect text_of(tab, ".strange span, .strange button") == shown.replace("+", "| Open trail")
  for width in [360, 535, 536, 695, 696, 800, 859, 860, 1067, 1068, 1366, 2560] {
    tab.resize(width, max(768, width / 2))
    wait(250ms)
    expect_no_overlap(tab)
  }
}
