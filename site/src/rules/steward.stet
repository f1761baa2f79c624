// A plain way to play, which runs the colony on the title screen and shows that the game can be
// won. The steward knows nothing that a player can't see.
import ./ant { Ant }
import ./calendar { Hour, days, hours_per_day }
import ./castes { Caste, Job }
import ./colony { Colony }
import ./forest { Forest, bitter_plant_count }
import ./line { Chore }
import ./plants { Plant }

const wholesome_plant_count = Plant.all.size - bitter_plant_count
const last_worker_day = 76

// It goes to the nearer plants first.
const plants_to_try: List<Plant> = [:lemon, :guava, :cecropia, :fig]

pub fn play(take forest: Forest, until: Hour) -> Colony {
  var colony = Colony.found(forest)
  while colony.now < until { pass_hour(edit colony) }
  colony
}

pub fn pass_hour(edit colony: Colony) {
  if colony.now % hours_per_day == 0 { manage(edit colony) }
  colony.pass_hour()
}

fn manage(edit colony: Colony) {
  if colony.now > days(last_worker_day) {
    while try_order(edit colony, :queen) {}
    return
  }

  loop {
    job = Job.all.min_by(job => staffing(colony, job)) else panic("there are jobs")
    if staffing(colony, job) >= 1.0 or not try_order(edit colony, job.specialist) { break }
  }

  open_trails = Plant.all.count(plant => colony.line.trail(plant) == :open)
  if open_trails < wholesome_plant_count and Job.all.all(job => staffing(colony, job) >= 1.0) {
    untried = plants_to_try.first_where(plant => colony.line.trail(plant) == :unexplored)
    if untried is some(plant) { _ = colony.open_trail(plant) }
  }
}

fn try_order(edit colony: Colony, caste: Caste) -> Bool {
  colony.order(caste) catch _ { return false }
  true
}

// The share of the workers that a job will need in three weeks that the colony is due to have.
fn staffing(colony: Colony, job: Job) -> F64 {
  hour = colony.now + days(21)
  open_plants = Plant.all.filter(plant => colony.line.trail(plant) == :open)
  needed =
    open_plants.sum(plant => F64(round_hours(colony, job, plant, hour)) / F64(plant.ripen_hours))
  F64(colony.adults(job.specialist, hour)) / needed
}

// How long a specialist takes over one of a plant's leaves, from the end of its last task.
fn round_hours(colony: Colony, job: Job, plant: Plant, hour: Int) -> Int {
  chore: Chore = match job {
    :cut => :cut(plant)
    :carry => :carry(plant)
    :tend => :tend(plant)
    :haul => :haul
  }

  ant = Ant(job.specialist, 0, place: chore.destination())
  ant.plan(chore, colony.forest.floods(hour), 0).done_at
}
