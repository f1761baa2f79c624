import test_tabs { BrowserTab, css, open_tab }

// Few frames make a long game quick to test. At this rate each is 1.5 hours of the slowest game.
pub fn new_game(forest: Str = "1") -> BrowserTab {
  tab = open_tab("/")
  tab.set_frame_rate(4)
  tab.type("Forest number", forest)
  tab.click("Start a new colony")
  tab
}

pub fn text_of(tab: BrowserTab, selector: Str) -> Text { tab.texts(css(selector)).join(" | ") }
