import test_tabs { BrowserTab, css, wait }

import ../helpers { continue_game, new_game, text_of }
import ../rules/calendar { Hour }
import ../rules/games { lemon_strikes, lemon_strikes_again, spendthrifts_season }

with test_tabs

fn spendthrifts_game(hour: Hour) -> BrowserTab { continue_game(spendthrifts_season(hour).save()) }

test "the blight to come is shown beside the fungus, for just as long as there is any" {
  set_time_limit(120s)
  (hour, shown) = each(
    (lemon_strikes - 1, "3 | On trial"),
    (lemon_strikes, "0 | Blight will eat the next 21 | Harmful: −24"),
    // A leaf goes in here, and the blight eats the 8 that it grows.
    (361, "0 | Blight will eat the next 13 | Harmful: −24"),
    (lemon_strikes_again, "0 | Blight will eat the next 29 | Rejected: −48"),
  )
  expect text_of(spendthrifts_game(hour), ".fungus dd, #lemon span") == shown
}

test "once the blight has eaten its fill, only the plant's tag remembers it" {
  tab = spendthrifts_game(60 * 24)
  expect text_of(tab, "#blight, #lemon span") == "Rejected: −288"
}

test "blight that strikes a running game is in the news, stops every order, and is saved" {
  tab = spendthrifts_game(lemon_strikes - 1)
  tab.click("Play")
  wait(500ms)
  tab.click("Pause")
  expect tab.is_visible("Blight! It comes from lemon leaves that went in 6 days ago.")
  expect tab.count(css(".orders button:disabled")) == 9
  for key in ["1", "2", "3", "4", "5"] { tab.press(key) }
  tab.reload()
  tab.click("Continue from day 14")
  expect text_of(tab, ".fungus dd") == "0 | Blight will eat the next 21"
}

test "the blight to come fits a phone or a laptop, covers no control, and moves none" {
  set_time_limit(120s)
  before = spendthrifts_game(lemon_strikes - 1)
  after = continue_game(spendthrifts_season(lemon_strikes).save(), browser: "other")
  for width in [360, 700, 860, 1200, 1366] {
    before.resize(width, 740)
    after.resize(width, 740)
    expect not after.overflows_horizontally(css("html"))

    // The same blight brings the lemon's Give up.
    expect after.count(css(".give-up")) == 1
    expect after.bounding_boxes(css("button:not(.give-up)")) == before.bounding_boxes(css("button"))
    (line, play) = (after.bounding_box(css("#blight")), after.bounding_box(css(".play")))
    expect line.y + line.height <= play.y or line.x + line.width <= play.x
  }
}

test "each icon in the top bar says what it does when it has the focus" {
  tab = new_game()
  tab.focus("8×")
  for _ in 0..tab.count(css("header button.icon")) {
    tab.press("tab")
    wait(500ms)
    expect text_of(tab, "[role=tooltip]") == tab.name_of(css("button.icon:focus"))
  }
}
