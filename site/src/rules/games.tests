// How the tests set up a game, and the games that several of them play.
import ./calendar { Hour, days }
import ./castes { Caste }
import ./forest { Forest, Seed }
import ./season { Move, Season, Turn, season_in }
import ./steward

pub fn at(hour: Hour, move: Move) -> Turn { Turn { hour, move } }

pub fn orders(count: Size, caste: Caste, hour: Hour = 0) -> List<Turn> {
  List.filled(count, at(hour, :order(caste)))
}

// Plays up to an hour. The test fails if one of the turns is refused.
pub fn season_at(hour: Hour, turns: List<Turn> = [], forest: Forest = forest_1) -> Season {
  var season = season_in(forest)
  for turn in turns {
    season.pass_until(turn.hour)
    expect turn.hour <= hour and season.make(turn.move)
  }

  season.pass_until(hour)
  season
}

// The lemon and the cecropia are bitter here, and the fig and the guava are wholesome.
const forest_1 = Forest.grow(1)

// This has no puddle, and no bitter plant.
pub const calm_forest = Forest { seed: 1 }

// A game below is followed by the hours at which things happen in it, if it's played in forest 1.

pub const lemon_opened: List<Turn> = [at(0, :open_trail(:lemon))]
pub const lemon_sampled: List<Turn> = [at(0, :sample(:lemon))]

// Either way, two leaves strike at first. The next make the loss 48 by trail, and 36 by sample.
pub const lemon_strikes = 343
pub const lemon_strikes_again = 365

// The page offers no such trail, since the lemon has done harm by then, but an earlier save can
// have one.
pub const harmful_lemon_opened = lemon_sampled + [at(days(20), :open_trail(:lemon))]

pub const both_bitter_opened = lemon_opened + [at(0, :open_trail(:cecropia))]

pub const both_bitter_sampled = lemon_sampled + [at(lemon_strikes, :sample(:cecropia))]

pub const lemon_given_up_for_cecropia =
  lemon_sampled + [at(lemon_strikes, :give_up(:lemon)), at(lemon_strikes, :sample(:cecropia))]

// It's the same hour in both of those games.
pub const cecropia_strikes = 703

pub const fig_sampled: List<Turn> = [at(0, :sample(:fig))]
pub const fig_proves_wholesome = 391

pub const both_wholesome_sampled = fig_sampled + [at(fig_proves_wholesome, :sample(:guava))]
pub const guava_proves_wholesome = 725

pub const fig_sampled_and_guava_opened = fig_sampled + [at(0, :open_trail(:guava))]

// By this hour the fig has had its verdict, and the guava hasn't.
pub const between_the_verdicts = 400

// The guava then proves wholesome before any of this sample is in, which leaves no doubt about it.
pub const lemon_sampled_late =
  fig_sampled_and_guava_opened + [at(between_the_verdicts, :sample(:lemon))]

pub const lemon_must_be_bitter = 461
pub const late_lemon_strikes = 773

// The sample's third leaf is still in the store after the verdict, and wilts there.
pub const guava_sampled_late =
  [at(days(28), :sample(:guava))] + orders(6, :gardener, hour: days(30))

// These leave too little for anything else, so the colony chokes on its leaves and dies out.
pub const four_cutters = orders(4, :cutter)

pub const two_queens = orders(2, :queen, hour: days(40))

// This player moves as the steward does up to day 76, and then saves all that the garden grows.
pub fn savers_turns(seed: Seed) -> List<Turn> { steward.play(seed, days(76)).save().turns }

// This player opens the lemon, and spends all that it can on gardeners in every hour.
pub fn spendthrifts_season(until: Hour) -> Season {
  var season = season_at(0, turns: lemon_opened)
  for hour in 0..=until {
    season.pass_until(hour)
    while season.make(:order(:gardener)) {}
  }

  season
}
