// A tag under each plant, which says what it yields and what the colony has learned about it.
import ../game
import ../rules/calendar { hours_per_day }
import ../rules/colony { Tag }
import ../rules/line { sample_size }
import ../rules/plants { Plant }
import ./move_button { MoveButton }

pub view PlantTags() {
  <ul aria-label="Plants">
    for plant in Plant.all { <PlantTag plant={plant}/> }
  </ul>
}

view PlantTag(plant: Plant) {
  live tag = game.season.colony.tag_of(plant)
  live loss = game.season.colony.garden.lost_to(plant)
  live leaves_in = game.season.colony.garden.leaves_from(plant)

  leaves_per_day = F64(hours_per_day) / F64(plant.ripen_hours)

  <li id={plant.name} class={class_of(@tag)} class.strange={not plant.is_familiar()}>
    <b>{plant.title}</b>
    <small>"{leaves_per_day.to_fixed(1)} a day, worth {plant.worth}"</small>
    match @tag.standing {
      _ if @tag.must_be is some(taste) => <span>"Must be {taste.name}"</span>
      :untried => <MoveButton
        class="sample"
        aria-label="Sample {plant.title}"
        disabled={game.is_over or not @tag.can_sample}
        on.press={game.make(:sample(plant))}
      >
        "Sample"
      </MoveButton>
      :sampling => <span>"Sample: {@leaves_in} of {sample_size} in"</span>
      :on_trial => <span>"On trial"</span>
      :wholesome => <span>"Wholesome"</span>
      :harmful => <span>"Harmful: −{@loss}"</span>
      :rejected => <span>"Rejected: −{@loss}"</span>
    }
    if @tag.can_give_up {
      <MoveButton
        class="give-up"
        aria-label="Give up on {plant.title}"
        disabled={game.is_over}
        on.press={game.make(:give_up(plant))}
      >
        "Give up"
      </MoveButton>
    } else if @tag.can_open {
      <MoveButton
        class="open-trail"
        aria-label="Open trail to {plant.title}"
        disabled={game.is_over}
        on.press={game.make(:open_trail(plant))}
      >
        "Open trail"
      </MoveButton>
    }
  </li>
}

fn class_of(tag: Tag) -> Literal {
  match tag.must_be {
    some(:bitter) => "must_be_bitter"
    some(:wholesome) => "must_be_wholesome"
    none => tag.standing.name
  }
}
