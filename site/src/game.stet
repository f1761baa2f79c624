// The state of the page, and the clock that drives it.
import browser
import storage
import widgets/dialog
import widgets/toasts

import ./news
import ./progress { LastSeason, Progress, read_progress }
import ./rules/calendar { days, flight_hour, hours_per_day }
import ./rules/castes { Caste }
import ./rules/census
import ./rules/colony { last_call_hour }
import ./rules/forest { Seed }
import ./rules/season { Move, Season }
import ./rules/steward

pub table Speed | label: Str | hours_per_second: F64 {
  stroll        | "1×"       | 6.0
  march         | "3×"       | 18.0
  rush          | "8×"       | 48.0
}

// The title screen shows a colony that the steward runs, from when it's already thriving.
const showcase_seed = 2
const showcase_start = days(79)

pub var is_on_title = true
pub var showcase = new_showcase()
pub var season = Season(1)
pub var speed = Speed.stroll
pub var is_paused = true

// The picture moves smoothly through each hour, though the rules only see whole ones.
pub var part_of_hour = 0.0

// These are in milliseconds, on the clock that stamps events.
const settling_time = 500.0
var opened_at = 0.0

live progress = storage.slot(
  "progress",
  Progress {},
  from_text: read_progress,
  on.outside_change: yield_to_other_tab(),
)

pub live last_season = if @progress.is_unreadable {
  LastSeason.damaged
} else {
  @progress.value.last_season()
}

pub live best_flight = @progress.value.best_flight
pub live is_over = @season.colony.now == flight_hour
live is_running = @is_on_title or not (@is_paused or @is_over)

fn new_showcase() -> Season { steward.play(showcase_seed, showcase_start) }

pub fn start(seed: Seed) {
  open(Season(seed))
  save()
}

pub fn resume() {
  if @last_season is :unfinished(last) { open(Season.restore(last)) }
}

fn open(take opened: Season) {
  @season = opened
  @is_on_title = false
  @speed = :stroll
  @is_paused = true
  @part_of_hour = 0.0
  @opened_at = window.performance.now()
}

// A click or tap just after the colony comes up was meant for the button that brought it up. A key
// that presses a button sends a click too, but with a count of 0.
pub fn is_slip(click: PointerEvent) -> Bool {
  click.click_count > 0 and click.time_stamp < @opened_at + settling_time
}

// A tab that was asleep isn't told of other tabs' saves. It finds them here, and gives way.
fn save() {
  (known, latest) = (@progress.value.season, @season.save())
  queens = if @is_over { census.queens(@season.colony) } else { 0 }
  @progress.change(it => {
    if it.season == known { (it.season, it.unread) = (latest, none) }
    it.best_flight = max(it.best_flight, queens)
  })
}

// Only one tab plays at a time, so that an old one can't save over a newer game.
fn yield_to_other_tab() {
  if @is_on_title { return }
  play_at.stop()
  @is_on_title = true
  @is_paused = true
  toasts.show("The game has moved to another tab.")
}

pub fn show_title() {
  if not @is_over { pause() }
  @is_on_title = true
}

pub fn pause() {
  @is_paused = true
  save()
}

pub fn toggle_pause() {
  if @is_paused { play_at(@speed) } else { pause() }
}

// The last call stops the clock by itself, so a press that starts it may have been meant to pause.
pub action play_at(chosen: Speed) {
  skip if running

  if @is_paused
      and @season.colony.now == last_call_hour
      and @season.colony.refusal(:queen) is none {
    is_sure = await dialog.confirm(
      "Pass up the last queens?",
      detail: "You have the fungus for more, and none can be ordered once the clock starts.",
      accept: "Go on without them",
      is_destructive: true,
    )
    if not is_sure { return }
  }

  @speed = chosen
  @is_paused = @is_over
}

// A batch is ordered whole or not at all.
pub fn order(caste: Caste, count: Size) {
  if @season.colony.refusal(caste, count: count) is not none { return }
  for _ in 0..count { _ = @season.make(:order(caste)) }
  save()
}

pub fn make(move: Move) {
  before = news.situation_of(@season.colony)
  if not @season.make(move) { return }
  show_news_since(before)
  save()
}

pub fn skip_to_flight() {
  steward.carry_on(edit @season, flight_hour)
  stop_clock()
}

fn stop_clock() {
  @part_of_hour = 0.0
  pause()
}

task keep_time {
  run while @is_running

  var last_frame = await Window.next_frame()
  loop {
    frame = await Window.next_frame()

    // A hidden tab gets no frames, so a long gap counts as a short one.
    pace = if @is_on_title { Speed.stroll } else { @speed }
    @part_of_hour += min(frame - last_frame, 250.0) / 1000.0 * pace.hours_per_second
    last_frame = frame
    while @part_of_hour >= 1.0 {
      @part_of_hour -= 1.0
      if @is_on_title { pass_showcase_hour() } else { pass_hour() }
    }
  }
}

fn pass_showcase_hour() {
  steward.carry_on(edit @showcase, @showcase.colony.now + 1)
  if @showcase.colony.now == last_call_hour { @showcase = new_showcase() }
}

// The clock stops for the last call, so that nobody's savings are stranded by a fast game.
fn pass_hour() {
  before = news.situation_of(@season.colony)
  @season.pass_until(@season.colony.now + 1)
  show_news_since(before)
  if @season.colony.now == last_call_hour or @is_over {
    stop_clock()
  } else if @season.colony.now % hours_per_day == 0 {
    save()
  }
}

fn show_news_since(before: news.Situation) {
  for headline in news.headlines(before, news.situation_of(@season.colony)) {
    toasts.show(headline.text, kind: if headline.is_good { :success } else { :warning })
  }
}
