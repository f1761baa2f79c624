import test_tabs { css }

import ../helpers { continue_game, stewards_save, text_of }
import ../rules/season { Move, Season }

with test_tabs

test "after the last call, the advice says that the flight is settled" {
  tab = continue_game(stewards_save(1, 113 * 24))
  expect text_of(tab, "#workers") != "0"
  expect text_of(tab, "#advice")
    == "No more queens can be raised in time, so the size of the flight is settled. Play on, or skip to it."
  expect text_of(tab, ".adviser button") == "Skip to the flight"
}

// This player grows the colony until its cutters run out of leaves, and only then samples the
// guava.
fn season_until(wanted: Advice) -> Season {
  mix: List<Caste> = [:cutter, :carrier, :gardener, :hauler, :carrier, :gardener, :carrier]
  var season = Season(1)
  while advise(season.colony) != wanted {
    move: Move = match advise(season.colony) {
      :replace(caste) => :order(caste)
      :relieve(job) | :help_is_coming(job) => :order(job.specialist)
      :take_a_sample => :sample(:guava)
      else => :order(mix[season.colony.ants.size % mix.size])
    }

    _ = season.make(move)
    season.pass_until(season.colony.now + 1)
  }

  season
}

test "the advice leads from a sample to its trail, and moves no button on a phone" {
  set_time_limit(120s)
  cases: List<(Advice, Text)> = [
    (:grow_and_sample, "The line is keeping up, so sample a strange plant."),
    (:take_a_sample, "Take a sample of a strange plant before you open its trail"),
    (:wait_for_verdict, "wait for the sample's verdict"),
    (:open_a_trail(:guava), "Open the trail to the guava, which is known to be wholesome."),
  ]
  (advice, words) = cases[each(0..cases.size)]
  tab = continue_game(season_until(advice).save())
  expect text_of(tab, "#advice").contains(words)

  // That's the height that the style sheet keeps for it.
  tab.resize(360, 740)
  expect tab.bounding_box(css(".adviser")).height.round() == 78.0
}
