// A tag under each plant, which says what it yields and what the colony has learned about it.
import ../game
import ../rules/calendar { hours_per_day }
import ../rules/line { sample_size }
import ../rules/plants { Plant }

pub view PlantTags() {
  <ul aria-label="Plants">
    for plant in Plant.all { <Tag plant={plant}/> }
  </ul>
}

view Tag(plant: Plant) {
  live standing = game.season.colony.standing_of(plant)
  live loss = game.season.colony.garden.lost_to(plant)
  live leaves_in = game.season.colony.garden.leaves_from(plant)

  leaves_per_day = F64(hours_per_day) / F64(plant.ripen_hours)

  <li id={plant.name} class={@standing.name} class.strange={not plant.is_familiar()}>
    <b>{plant.title}</b>
    <small>"{leaves_per_day.to_fixed(1)} a day, worth {plant.worth}"</small>
    match @standing {
      :untried => <button
        class="sample"
        aria-label="Sample {plant.title}"
        disabled={game.is_over or not game.season.colony.can_sample(plant)}
        on.click={if not game.is_slip(event) { game.sample(plant) }}
      >
        "Sample"
      </button>
      :must_be_bitter => <span>"Must be bitter"</span>
      :must_be_wholesome => <span>"Must be wholesome"</span>
      :sampling => <span>"Sample: {@leaves_in} of {sample_size} in"</span>
      :on_trial => <span>"On trial"</span>
      :wholesome => <span>"Wholesome"</span>
      :harmful => <span>"Harmful: −{@loss}"</span>
      :rejected => <span>"Rejected: −{@loss}"</span>
    }
    if game.season.colony.can_give_up(plant) {
      <button
        class="give-up"
        aria-label="Give up on {plant.title}"
        disabled={game.is_over}
        on.click={if not game.is_slip(event) { game.give_up(plant) }}
      >
        "Give up"
      </button>
    } else if game.season.colony.offers_trail(plant) {
      <button
        aria-label="Open trail to {plant.title}"
        disabled={game.is_over}
        on.click={if not game.is_slip(event) { game.open_trail(plant) }}
      >
        "Open trail"
      </button>
    }
  </li>
}
