// How the season went, and where all the fungus did.
import ../game
import ../rules/calendar { flight_hour }
import ../rules/castes { Caste }
import ../rules/census
import ../rules/colony { Colony, queens_needed }
import ../rules/steward

pub view Report() {
  var par = census.queens(steward.play(game.season.colony.forest.seed, flight_hour).colony)
  live queens = census.queens(game.season.colony)
  live forest = game.season.colony.forest

  <section class="report">
    <h2 id="verdict" tabindex="-1" autofocus>{verdict(@queens, @par)}</h2>
    <p id="outcome">
      "{Caste.queen.counted(@queens)} flew, and the colony needed {queens_needed}. "
      "A careful steward raises {@par} in forest {@forest.seed}."
    </p>
    <Accounts colony={game.season.colony}/>
    <p id="bitter" class="muted">
      "The bitter plants were {@forest.bitter.map(plant => "the {plant.name}").join(" and ")}."
    </p>
    <div class="row">
      <button class="primary" on.click={game.start(@forest.seed)}>"Try this forest again"</button>
      <button on.click={game.show_title()}>"Another forest"</button>
    </div>
  </section>
}

fn verdict(queens: Int, par: Int) -> Str {
  if queens == 0 { return "The sky stays empty" }
  if queens < queens_needed { return "Too few take wing" }
  if queens > par { "The sky is full of wings" } else { "The queens take flight" }
}

expect verdict(7, 6) == "Too few take wing"
expect verdict(8, 8) == "The queens take flight"
expect verdict(9, 8) == "The sky is full of wings"

view Accounts(colony: Colony) {
  garden = colony.garden

  <dl>
    <Entry label="All the fungus you had" amount={garden.grown}/>
    for caste in Caste.all {
      count = colony.ants.count(ant => ant.caste == caste)
      <Entry label={caste.counted(count)} amount={count * caste.cost}/>
    }
    <Entry label="Lost to blight" amount={garden.lost_to_blight()}/>
    <Entry label="Lost to mold" amount={garden.lost_to_mold}/>
    <Entry label="Left over" amount={garden.fungus}/>
  </dl>
}

view Entry(label: Str, amount: Int) {
  <div><dt>{label}</dt><dd>{amount.with_commas()}</dd></div>
}
