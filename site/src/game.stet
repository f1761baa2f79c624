// The state of the page, and the clock that drives it.
import ./rules/calendar { days, flight_hour }
import ./rules/forest { Forest }
import ./rules/steward

const hours_per_second = 6.0

pub var colony = steward.play(Forest.grow(4), days(84))

// The picture moves smoothly through each hour, though the rules only see whole ones.
var part_of_hour = 0.0

pub fn exact_hour() -> F64 { F64(@colony.now) + @part_of_hour }

task keep_time {
  var last_frame = await Window.next_frame()
  while @colony.now < flight_hour {
    frame = await Window.next_frame()

    // A hidden tab gets no frames, so a long gap counts as a short one.
    @part_of_hour += min(frame - last_frame, 250.0) / 1000.0 * hours_per_second
    last_frame = frame
    while @part_of_hour >= 1.0 and @colony.now < flight_hour {
      @part_of_hour -= 1.0
      steward.pass_hour(edit @colony)
    }
  }
}
