// A line of advice under the picture.
import icons { Icon }

import ../game
import ../rules/advice { Advice, advise }
import ../rules/calendar { day_of }
import ../rules/castes { Caste, Job }
import ../rules/colony { last_call_hour }
import ./move_button { MoveButton }

pub view Adviser() {
  live advice = advise(game.season.colony)

  <div class="adviser" class.urgent={@advice is :begin | :last_call | :wait_for_flight | :died_out}>
    <Icon name={icons.lightbulb}/>
    <p id="advice">{wording(@advice)}</p>
    if @advice is :wait_for_flight | :died_out {
      <MoveButton class="primary small" on.press={game.skip_to_flight()}>
        "Skip to the flight"
      </MoveButton>
    }
  </div>
}

fn wording(advice: Advice) -> Text {
  match advice {
    :begin => "Order your first brood, and press Play. One cutter keeps about three carriers, three gardeners and two haulers busy."
    :grow_evenly => "The line is keeping up with its cutters. To grow it, order about three carriers, three gardeners and two haulers with each new cutter."
    :grow_and_sample => "The line is keeping up, so sample a strange plant. To grow, order about three carriers, three gardeners and two haulers per new cutter."
    :replace(caste) => "You'll soon be short of {caste.plural()}. {call_to_order(caste)}"
    :none_left(caste) => "You have no {caste.plural()} left. {call_to_order(caste)}"
    :relieve(job) => "{trouble(job)} Order more {job.specialist.plural()}."
    :help_is_coming(job) =>
      "{trouble(job)} Plenty of {job.specialist.plural()} are on the way, so don't overdo it."
    :open_a_trail(plant) => "The cutters are running out of leaves. Open the trail to the {plant.name}, which is known to be wholesome."
    :take_a_sample => "The cutters are running out of leaves. Take a sample of a strange plant before you open its trail, since two of the four are bitter."
    :wait_for_verdict => "The cutters are running out of leaves, but wait for the sample's verdict before you open a trail."
    :save_for_queens => "It's too late for a bigger colony to pay off. Spend on queens, until the last call on day {day_of(last_call_hour)}."
    :last_call =>
      "Last call! A queen ordered now hatches just in time. Spend what you have before you go on."
    :wait_for_flight => "No more queens can be raised in time, so the size of the flight is settled. Play on, or skip to it."
    :died_out => "The last worker has died, and there's no fungus left to raise another."
  }
}

fn call_to_order(caste: Caste) -> Text {
  "New ones take {caste.brood_days} days to hatch, so order them now."
}

table trouble(job: Job) -> Str {
  :cut   => "Ripe leaves are going uncut."
  :carry => "Cut leaves are piling up under the plants."
  :tend  => "Leaves are piling up in the store."
  :haul  => "Waste is piling up in the garden, where it breeds mold."
}
