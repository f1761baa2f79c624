// The first screen, beside a colony that's already at work.
import ../game
import ../rules/calendar { flight_day }
import ../rules/colony { queens_needed }
import ../rules/forest { Seed }

pub view Title() {
  var seed: Seed? = Seed.of(1 + Random.below(9999))

  fn start() {
    if @seed is some(seed) { game.start(seed) }
  }

  <section class="title">
    <h1>"The " <em>"Fungus"</em> " Pays the Wages"</h1>
    <p>
      "Leafcutter ants don't eat leaves. They feed them to a fungus, and the fungus feeds their young."
    </p>
    <p>
      "Spend it on the right sizes of worker, and keep the line moving. Every order takes weeks to hatch, and every ant grows old."
    </p>
    <p class="goal">"Raise {queens_needed} new queens for the flight on day {flight_day}."</p>
    <form on.submit={start()}>
      <button class="primary" disabled={@seed is none}>"Start a new colony"</button>
      <label>"Forest number" <input inputmode="numeric" value={edit @seed}/></label>
    </form>
    <small class="muted">
      "The same number always gives the same weather and the same plants."
    </small>
  </section>
}
