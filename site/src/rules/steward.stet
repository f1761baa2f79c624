// A plain way to play. It runs the colony on the title screen, sets a score to beat, and minds the
// nest after the last call. The steward knows nothing that a player can't see.
import ./advice { saving_day }
import ./ant { Ant }
import ./calendar { Hour, days, flight_hour, hours_per_day }
import ./castes { Job }
import ./census
import ./colony { Colony, last_call_hour }
import ./forest { Seed }
import ./line { Chore }
import ./plants { Plant }
import ./season { Move, Season }

// It goes to the nearer plants first.
const plants_to_try: List<Plant> = [:lemon, :guava, :cecropia, :fig]

pub fn play(seed: Seed, until: Hour) -> Season {
  var season = Season(seed)
  carry_on(edit season, until)
  season
}

// The steward makes its moves once a day, at dawn.
pub fn carry_on(edit season: Season, until: Hour) {
  while season.colony.now < until {
    if season.colony.now % hours_per_day == 0 {
      while next_move(season.colony) is some(move) and season.make(move) {}
    }

    season.pass_until(season.colony.now + 1)
  }
}

// It grows the colony, with a sample on the way whenever it can have one. Then it saves for queens,
// and then it spends what's left on keeping the nest alive.
fn next_move(colony: Colony) -> Move? {
  if days(saving_day) < colony.now <= last_call_hour { return :order(:queen) }
  sample = plants_to_try.first_where(plant => colony.tag_of(plant).can_sample)
  if colony.now <= days(saving_day) and sample is some(plant) { return :sample(plant) }
  jobs = Job.all.filter(job => colony.refusal(job.specialist) != some(:too_late))
  neediest = try jobs.min_by(job => staffing(colony, job))
  if staffing(colony, neediest) < 1.0 { return :order(neediest.specialist) }
  if not colony.may_find_more_plants() { return none }
  :open_trail(try plants_to_try.first_where(plant => colony.is_safe_to_open(plant)))
}

// The share of the workers that a job will need in three weeks that the colony is due to have.
fn staffing(colony: Colony, job: Job) -> F64 {
  hour = min(colony.now + days(21), flight_hour)
  open_plants = Plant.all.filter(plant => colony.line.trail(plant) == :open)
  needed =
    open_plants.sum(plant => F64(round_hours(colony, job, plant, hour)) / F64(plant.ripen_hours))
  F64(census.adults_at(colony, job.specialist, hour)) / needed
}

// How long a specialist takes over one of a plant's leaves, from the end of its last task.
fn round_hours(colony: Colony, job: Job, plant: Plant, hour: Int) -> Int {
  chore: Chore = match job {
    :cut => :cut(plant)
    :carry => :carry(plant)
    :tend => :tend(plant)
    :haul => :haul
  }

  ant = Ant(job.specialist, 0, place: chore.destination())
  ant.plan(chore, colony.forest.floods(hour), 0).done_at
}
