// The whole season on one strip, for planning: the puddles, and each caste's numbers to come.
import ../colors { caste_color }
import ../game
import ../rules/calendar { day_of, flight_day }
import ../rules/castes { Caste, Job }
import ../rules/census { headcounts }
import ../rules/colony { last_call_hour }

// A row's drawing is one unit wide for each day, and this many high.
const row_height = 20.0

pub view Almanac() {
  var pointed_day: Int? = none
  live today = day_of(game.season.colony.now)

  // Unless a day is pointed at, the figures are for the first dawn by which any worker ordered now
  // would hatch.
  live day = @pointed_day else min(@today + Caste.cutter.brood_days + 1, flight_day)

  <section aria-label="Almanac">
    <div class="figures">
      <div id="almanac-day">"On day {@day}"</div>
      for job in Job.all { <Figure caste={job.specialist} day={@day}/> }
    </div>
    <div
      class="strip"
      on.pointermove={@pointed_day = day_at(event)}
      on.pointerdown={@pointed_day = day_at(event)}
      on.pointerleave={@pointed_day = none}
    >
      <input
        type="range"
        aria-label="Almanac's day"
        min="0"
        max={flight_day}
        value={@day}
        on.input={@pointed_day = value}
        on.blur={@pointed_day = none}
      />
      <Puddles/>
      for job in Job.all { <Row job={job}/> }
      <div class="future" style.left="{percent(@today)}%"></div>
      <div class="pointer" style.left="{percent(@day)}%"></div>
      <div class="closed" style.left="{percent(day_of(last_call_hour))}%">"Last call"</div>
    </div>
    <p>
      <span>
        "Blue bars: puddles on the trails. Hills: adults, past and to come. White stripes: backlogs."
      </span>
      <b>"Flight, day {flight_day}"</b>
    </p>
  </section>
}

fn percent(day: Int) -> F64 { (F64(day) * 100.0 / F64(flight_day)).round_to(2) }

fn day_at(event: PointerEvent) -> Int {
  (event.x / event.width * F64(flight_day)).round().to_int_clamped(0, flight_day)
}

view Figure(caste: Caste, day: Int) {
  <div class="count" style.color={caste_color(caste)}>
    "{caste.title}s "
    <b>"{census.adults_at(game.season.colony, caste, calendar.days(day))}"</b>
  </div>
}

// A storm that floods both sides leaves two puddles on the same days, which share one bar.
view Puddles() {
  live puddles = game.season.colony.forest.puddles

  <div class="puddles">
    for i, puddle in @puddles key i {
      if i > 0 and @puddles[i - 1].from_day == puddle.from_day { continue }
      is_both = @puddles.count(other => other.from_day == puddle.from_day) > 1
      <span
        style.left="{percent(puddle.from_day)}%"
        style.width="{percent(puddle.until_day - puddle.from_day)}%"
      >
        if is_both { "both" } else { {puddle.side.name} }
      </span>
    }
  </div>
}

view Row(job: Job) {
  live counts = headcounts(game.season.colony.ants, job.specialist)

  <svg
    id="row-{job.name}"
    viewBox="0 0 {flight_day} {row_height}"
    preserveAspectRatio="none"
    aria-hidden="true"
    fill={caste_color(job.specialist)}
  >
    <path d={hill(@counts)} opacity="0.6"/>
    for day, dawn in game.season.dawns key day {
      <rect
        x={day}
        y="16.5"
        width="1"
        height="2.5"
        fill="white"
        opacity={heat(dawn.backlogs.of(job))}
      />
    }
  </svg>
}

// The outline has a step on each day that the count changes. A small crew doesn't fill its row.
fn hill(counts: [Int]) -> Text {
  peak = F64(max(counts.max() else 0, 8))
  var outline = "M0 16"
  for day, count in counts {
    if day == 0 or count != counts[day - 1] {
      outline.add("H{day}V{(16.0 - 15.0 * F64(count) / peak).to_fixed(1)}")
    }
  }

  "{outline}H{counts.size}V16Z"
}

expect hill([4, 4, 8, 0]) == "M0 16H0V8.5H2V1.0H3V16.0H4V16Z"

fn heat(backlog: Int) -> F64 { min(F64(backlog) / 20.0, 1.0) }
