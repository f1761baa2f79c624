// The first screen, beside a colony that's already at work.
import widgets/dialog

import ../commands
import ../game
import ../rules/calendar { day_of, flight_day }
import ../rules/colony { queens_needed }
import ../rules/forest { Seed }

pub view Title() {
  var seed: Seed? = Seed.of(1 + Random.below(9999))

  fn start() {
    chosen = @seed else return
    if game.last_season is :unfinished(_) {
      is_sure = await dialog.confirm(
        "Abandon your colony?",
        detail: "A new colony takes the place of the one that's saved.",
        accept: "Abandon it",
        is_destructive: true,
      )
      if not is_sure { return }
    }

    game.start(chosen)
  }

  <section class="title">
    <h1>"The " <em>"Fungus"</em> " Pays the Wages"</h1>
    <p>
      "Leafcutter ants don't eat leaves. They feed them to a fungus, and the fungus feeds their young."
    </p>
    <p>
      "Spend it on the right sizes of worker, and keep the line moving. Every order takes weeks to hatch, and every ant grows old."
    </p>
    <p class="goal">
      "Raise {queens_needed} new queens for the flight on day {flight_day}."
      if game.best_flight > 0 { " Your best is {game.best_flight}." }
    </p>
    match game.last_season {
      :unfinished(save) => <button class="primary" on.click={game.resume()}>
        "Continue from day {day_of(save.hour)}"
      </button>
      :other_version => <p id="lost">
        "Your saved colony is from another version of the game, and can't be continued."
      </p>
      :damaged => <p id="lost">"Your saved colony is damaged, and can't be continued."</p>
      :nothing => {}
    }
    <form on.submit={await start()}>
      <button class.primary={game.last_season is not :unfinished(_)} disabled={@seed is none}>
        "Start a new colony"
      </button>
      <label>"Forest number" <input inputmode="numeric" value={edit @seed}/></label>
    </form>
    <small class="muted" aria-live="polite">
      if @seed is none {
        "Choose a number from 1 to 9999."
      } else {
        "The same number always gives the same weather and the same plants."
      }
    </small>
    <button on.click={commands.open_help()}>"How to play"</button>
  </section>
}
