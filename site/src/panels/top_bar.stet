// The fungus in hand, the date, and the controls of the clock.
import icons { Icon }

import ../commands
import ../game { Speed }
import ../rules/calendar { day_of, flight_day }
import ../rules/census

pub view TopBar() {
  live blight_to_come = game.season.colony.garden.blight_to_come

  <header>
    <h1>"The Fungus Pays the Wages"</h1>
    <dl>
      <div class="fungus">
        <dt>"Fungus"</dt>
        <dd id="fungus">{game.season.colony.garden.fungus.with_commas()}</dd>
        if @blight_to_come > 0 {
          <dd id="blight">"Blight will eat the next {@blight_to_come.with_commas()}"</dd>
        }
      </div>
      <div><dt>"Grown this week"</dt><dd id="growth">"{game.season.weekly_growth()}"</dd></div>
      <div><dt>"Workers"</dt><dd id="workers">"{census.workers(game.season.colony)}"</dd></div>
      <div><dt>"Day"</dt><dd id="day">"{day_of(game.season.colony.now)} of {flight_day}"</dd></div>
    </dl>
    <div class="controls">
      <Clock/>
      <button
        class="icon ghost"
        aria-label="How to play"
        data-tip="How to play"
        on.click={commands.open_help()}
      >
        <Icon name={icons.circle_question_mark}/>
      </button>
      <button
        class="icon ghost"
        aria-label="Title screen"
        data-tip="Title screen"
        on.click={game.show_title()}
      >
        <Icon name={icons.house}/>
      </button>
    </div>
  </header>
}

view Clock() {
  <button
    class="play"
    class.primary={game.is_paused}
    disabled={game.is_over}
    on.click={game.toggle_pause()}
  >
    if game.is_paused {
      <Icon name={icons.play}/> "Play"
    } else {
      <Icon name={icons.pause}/> "Pause"
    }
  </button>
  <div class="segmented" role="group" aria-label="Speed">
    for speed in Speed.all {
      <button
        aria-pressed={game.speed == speed}
        disabled={game.is_over}
        on.click={game.play_at(speed)}
      >
        {speed.label}
      </button>
    }
  </div>
}
