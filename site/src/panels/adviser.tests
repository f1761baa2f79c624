import test_tabs { css }

import ../helpers { continue_game, game_at, stewards_save, text_of }
import ../rules/games { at, four_cutters, orders }
import ../rules/season { Move, Season }

with test_tabs

test "after the last call, the advice says that the flight is settled" {
  tab = continue_game(stewards_save(1, 113 * 24))
  expect text_of(tab, "#workers") != "0"
  expect text_of(tab, "#advice")
    == "No more queens can be raised in time, so the size of the flight is settled. Play on, or skip to it."
  expect text_of(tab, ".adviser button") == "Skip to the flight"
}

test "once the last cutter has died, the advice says that none is left" {
  set_time_limit(120s)
  (hour, news, count) = each(
    (1511, "You'll soon be short of cutters.", "1 cutter"),
    (1512, "You have no cutters left.", "0 cutters"),
    (79 * 24, "You have no cutters left.", "0 cutters"),
  )
  expect text_of(game_at(hour, seed: 5), "#advice, #cutter h2")
    == "{news} New ones take 21 days to hatch, so order them now. | {count}"
}

test "it says so of the other workers too" {
  set_time_limit(120s)
  turns = orders(2, :cutter, hour: 720) + orders(5, :carrier, hour: 720)
  (hour, news, count) = each(
    (1007, "You'll soon be short of gardeners.", "1 gardener"),
    (1008, "You have no gardeners left.", "0 gardeners"),
  )
  expect text_of(game_at(hour, turns: turns, seed: 5), "#advice, #gardener h2")
    == "{news} New ones take 14 days to hatch, so order them now. | {count}"
}

// A caste is named for as long as a new one could work for ten days before the last call.
test "as the season runs out, it names each caste that's still worth replacing, and then none" {
  set_time_limit(120s)
  (hour, start) = each(
    (81 * 24, "You have no cutters left."),
    (81 * 24 + 1, "You have no carriers left."),
    (84 * 24, "You have no carriers left."),
    (84 * 24 + 1, "You have no gardeners left."),
    (88 * 24, "You have no gardeners left."),
    (
      88 * 24 + 1,
      "It's too late for a bigger colony to pay off. Spend on queens, until the last call on day 112.",
    ),
  )
  expect text_of(game_at(hour), "#advice").starts_with(start)
}

test "it asks for more carriers while leaves pile up, until plenty are on the way" {
  turns = four_cutters
    + [at(0, :open_trail(:guava))]
    + orders(5, :carrier, hour: 32 * 24)
    + orders(4, :gardener, hour: 32 * 24)
    + orders(2, :hauler, hour: 32 * 24)
  tab = game_at(32 * 24, turns: turns)
  expect text_of(tab, "#fungus, #carrier .figure") == "241 | 17 waiting"
  expect text_of(tab, "#advice")
    == "Cut leaves are piling up under the plants. Order more carriers."
  tab.click("Order 1 carrier")
  expect text_of(tab, "#fungus") == "230"
  expect text_of(tab, "#advice")
    == "Cut leaves are piling up under the plants. Plenty of carriers are on the way, so don't overdo it."
}

// This player grows the colony until its cutters run out of leaves, and only then samples the
// guava.
fn season_until(wanted: Advice) -> Season {
  mix: List<Caste> = [:cutter, :carrier, :gardener, :hauler, :carrier, :gardener, :carrier]
  var season = Season(1)
  while advise(season.colony) != wanted {
    move: Move = match advise(season.colony) {
      :replace(caste) | :none_left(caste) => :order(caste)
      :relieve(job) | :help_is_coming(job) => :order(job.specialist)
      :take_a_sample => :sample(:guava)
      else => :order(mix[season.colony.ants.size % mix.size])
    }

    _ = season.make(move)
    season.pass_until(season.colony.now + 1)
  }

  season
}

test "the advice leads from a sample to its trail, and moves no button on a phone" {
  set_time_limit(120s)
  cases: List<(Advice, Text)> = [
    (:grow_and_sample, "The line is keeping up, so sample a strange plant."),
    (:take_a_sample, "Take a sample of a strange plant before you open its trail"),
    (:wait_for_verdict, "wait for the sample's verdict"),
    (:open_a_trail(:guava), "Open the trail to the guava, which is known to be wholesome."),
  ]
  (advice, words) = cases[each(0..cases.size)]
  tab = continue_game(season_until(advice).save())
  expect text_of(tab, "#advice").contains(words)

  // That's the height that the style sheet keeps for it.
  tab.resize(360, 740)
  expect tab.bounding_box(css(".adviser")).height.round() == 78.0
}
