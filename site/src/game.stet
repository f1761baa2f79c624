// The state of the page, and the clock that drives it.
import widgets/toasts

import ./news
import ./rules/calendar { days, flight_hour }
import ./rules/castes { Caste }
import ./rules/colony { last_call_hour }
import ./rules/forest { Forest, Seed }
import ./rules/plants { Plant }
import ./rules/season { Season }
import ./rules/steward

pub table Speed | label: Str | hours_per_second: F64 {
  stroll        | "1×"       | 6.0
  march         | "3×"       | 18.0
  rush          | "8×"       | 48.0
}

// The title screen shows a colony that the steward runs, from when it's already thriving.
const showcase_seed = 4
const showcase_start = days(72)

pub var is_on_title = true
pub var showcase = new_showcase()
pub var season = Season(1)
pub var speed = Speed.stroll
pub var is_paused = true

// The picture moves smoothly through each hour, though the rules only see whole ones.
pub var part_of_hour = 0.0

pub live is_over = @season.colony.now == flight_hour
live is_running = @is_on_title or not (@is_paused or @is_over)

fn new_showcase() -> colony.Colony { steward.play(Forest.grow(showcase_seed), showcase_start) }

pub fn start(seed: Seed) {
  @season = Season(seed)
  @is_on_title = false
  @speed = :stroll
  stop_clock()
}

pub fn show_title() { @is_on_title = true }

pub fn toggle_pause() { @is_paused = not @is_paused }

pub fn play_at(chosen: Speed) {
  @speed = chosen
  @is_paused = false
}

// A batch is ordered whole or not at all.
pub fn order(caste: Caste, count: Size) {
  if @season.colony.refusal(caste, count: count) is not none { return }
  for _ in 0..count { _ = @season.make(:order(caste)) }
}

pub fn open_trail(plant: Plant) { _ = @season.make(:open_trail(plant)) }

pub fn skip_to_flight() {
  @season.pass_until(flight_hour)
  stop_clock()
}

fn stop_clock() {
  @is_paused = true
  @part_of_hour = 0.0
}

task keep_time {
  run while @is_running

  var last_frame = await Window.next_frame()
  loop {
    frame = await Window.next_frame()

    // A hidden tab gets no frames, so a long gap counts as a short one.
    pace = if @is_on_title { Speed.stroll } else { @speed }
    @part_of_hour += min(frame - last_frame, 250.0) / 1000.0 * pace.hours_per_second
    last_frame = frame
    while @part_of_hour >= 1.0 {
      @part_of_hour -= 1.0
      if @is_on_title { pass_showcase_hour() } else { pass_hour() }
    }
  }
}

fn pass_showcase_hour() {
  steward.pass_hour(edit @showcase)
  if @showcase.now == last_call_hour { @showcase = new_showcase() }
}

// The clock stops for the last call, so that nobody's savings are stranded by a fast game.
fn pass_hour() {
  before = news.situation_of(@season.colony)
  @season.pass_until(@season.colony.now + 1)
  for headline in news.headlines(before, news.situation_of(@season.colony)) {
    toasts.show(headline.text, kind: if headline.is_good { :success } else { :warning })
  }

  if @season.colony.now == last_call_hour or @is_over { stop_clock() }
}
