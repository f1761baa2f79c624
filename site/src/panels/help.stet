// How to play.
import widgets/dialog
import widgets/shortcuts

import ../commands
import ../rules/calendar { day_of, flight_day }
import ../rules/castes { Caste }
import ../rules/colony { last_call_hour, queens_needed, rejection_loss }
import ../rules/garden { poison_days, safe_waste }
import ../rules/line { sample_size }

pub view Help() {
  <dialog.Dialog class="help" aria-label="How to play" on.close={commands.close_help()}>
    <h2 tabindex="-1" autofocus>"How to play"</h2>
    <div class="topics">
      <Topic title="The goal">
        "Raise {queens_needed} queens for the flight on day {flight_day}. They take {Caste.queen.brood_days} days, so the last call for them is as day {day_of(last_call_hour)} begins. Grow the colony first, and save for queens later."
      </Topic>
      <Topic title="The line">
        "Each leaf is cut, carried to the store, and chewed into the garden, where it becomes fungus. It leaves one load of waste, to be hauled to the dump."
      </Topic>
      <Topic title="The wages">
        "You pay for an ant once, as brood. It hatches weeks later, and works until it dies. One that's marked as old will be dead before a new order could hatch."
      </Topic>
      <Topic title="Who does what">
        "An idle ant takes the most backed-up job that its size permits. Cutters can also carry, carriers can haul, and haulers can garden, but at half speed."
      </Topic>
      <Topic title="New plants">
        "A plant's tag gives the leaves that it ripens in a day, and what each is worth in fungus. A big colony needs more plants, and a trail can't be closed unless its plant does harm."
      </Topic>
      <Topic title="Bitter leaves">
        "Two of the four strange plants are bitter. Their leaves blight the garden {poison_days} days after they go in, and only then do the foragers learn to reject them."
      </Topic>
      <Topic title="Samples">
        "A sample is free, and fetches just {sample_size} leaves, shown in gold. The verdict comes {poison_days} days after the first goes in, and the next sample has to wait for it. Bitter ones still do harm, and only you can open the trail."
      </Topic>
      <Topic title="Giving up">
        "Foragers reject a plant once it has cost {rejection_loss}. You can give up on it as soon as it has done harm, and they reject it at once. That's free, and for good. Leaves in the nest or on their way there still do their harm."
      </Topic>
      <Topic title="Blight to come">
        "A bitter leaf always costs half as much again as it grew. If the garden can't cover that at once, blight eats the rest as new fungus grows, and you have nothing to spend until it's done."
      </Topic>
      <Topic title="Puddles">
        "A puddle sends the ants over a blade of grass, so the same leaves take more carriers. The almanac, under the picture, shows when each one is due. Point at any day there, or use Tab and the arrow keys."
      </Topic>
      <Topic title="Backlogs">
        "Big piles of leaves wilt. Every load of waste beyond {safe_waste} breeds mold, which eats one fungus a day."
      </Topic>
    </div>
    <shortcuts.Sheet commands={commands.commands}/>
    <button class="primary" on.click={commands.close_help()}>"Back to the nest"</button>
  </dialog.Dialog>
}

view Topic(title: Str, children: view()) {
  <div><h3>{title}</h3><p>children()</p></div>
}
